.hare { --fur: #c9b69d; --inner: #e9a9a2; --coat: #3c69ae; --lapel: #2b4f88; --nose: #b9636a; --flick: -1; }
.fox { --fur: #e2762e; --inner: #fbe2c6; --coat: #7c3326; --lapel: #5c231b; --nose: #2a1d19; --flick: 1; }
.lynx { --fur: #cfa468; --inner: #fbe2c6; --coat: #82398a; --lapel: #612869; --nose: #a85a55; --flick: 1; }

.fur { fill: var(--fur); }
.inner { fill: var(--inner); }
.coat { fill: var(--coat); }
.lapel { fill: var(--lapel); }
.nose { fill: var(--nose); }
.pale { fill: #f8eedc; }
.tip { fill: #6b4a35; }
.pupil { fill: #3a2a22; }
.white { fill: white; }
.blush { fill: #e9a9a2; opacity: 0.55; }
.teeth { fill: white; stroke: #b9a88f; }
.pearls { fill: var(--gold); stroke: #b98a2a; stroke-width: 0.6; }
.brooch { fill: #58c2a0; stroke: var(--gold); stroke-width: 2.5; stroke-linejoin: round; }
.marks { fill: #6b4a35; }
/* A lynx's tufts are black, so they need a pale edge to show in the dark. */
.tuft { fill: #3a2a22; stroke: var(--fur); stroke-width: 1.2; stroke-linejoin: round; }
.bow { fill: var(--gold); stroke: var(--gold); stroke-width: 3; stroke-linejoin: round; }

.line, .stripes, .whiskers, .flutter { fill: none; stroke-linecap: round; }
.line { stroke: #3a2a22; stroke-width: 1.8; }
.line.bold { stroke-width: 3; }
.stripes { stroke: #6b4a35; stroke-width: 2.6; }
.whiskers { stroke: #f8eedc; stroke-width: 1; opacity: 0.65; }
.flutter { stroke: var(--gold); stroke-width: 3.5; animation: flutter 1.7s 0.3s infinite backwards; }

.ear.twitching { animation: twitch 1.7s 0.3s infinite; }
.eye { animation: blink 6s 2s infinite; }
.fox .eye { animation-duration: 7.3s; animation-delay: 4s; }
.lynx .eye { animation-duration: 8.9s; animation-delay: 3s; }

@keyframes twitch {
  0%, 42%, 100% { rotate: 0deg; }
  6%, 20% { rotate: calc(var(--flick) * 17deg); }
  13%, 27% { rotate: calc(var(--flick) * -4deg); }
  34% { rotate: calc(var(--flick) * 6deg); }
}
@keyframes flutter { 6%, 45% { opacity: 1; } 0%, 100% { opacity: 0.7; } }
@keyframes blink { 0%, 4% { scale: 1 1; } 2% { scale: 1 0.1; } }
