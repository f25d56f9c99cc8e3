.stars { display: inline-flex; gap: 0.1em; color: #ffffff45; }
.stars > span { display: flex; }
.won { color: var(--gold); }
.won :global(svg) { fill: currentColor; }
