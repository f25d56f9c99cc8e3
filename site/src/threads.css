.threads { position: absolute; z-index: 1; inset: 0; width: 100%; height: 100%; overflow: visible; pointer-events: none; }
path { fill: none; stroke: var(--own); stroke-width: 3px; stroke-linecap: round; opacity: 0.75; vector-effect: non-scaling-stroke; }
.pile { stroke: oklch(0.5 0.13 var(--hue)); }

/* On a phone, three thick threads would hide the numbers that they pass. */
@container (max-width: 26rem) {
  .has-lynx path:not(.pile) { stroke-width: 1.5px; }
}
