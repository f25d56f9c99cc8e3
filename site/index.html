<!doctype html>
<html lang="en">
<head>
  <meta charset="utf-8">
  <meta name="viewport" content="width=device-width, initial-scale=1">
  <title>The Twitching Ear</title>
  <meta name="description" content="A puzzle about what card players know. Watch their ears, and cross out deals until one is left.">
  <meta name="theme-color" content="#10211d">
  <link rel="icon" href="icon.svg" type="image/svg+xml">
  %SCRIPTS%
  %STYLES%
</head>
<body></body>
</html>
