.scene { container-type: inline-size; margin: 0; overflow: hidden; border-radius: 14px; background: #0b1815; box-shadow: 0 0 0 1px #ffffff14, 0 18px 40px #0005; }
svg { display: block; width: 100%; }
text { text-anchor: middle; font-family: var(--font-figures); font-weight: 700; }

.rim { fill: #6b4226; }
.baize { fill: var(--felt); }
.paws.hare { fill: #c9b69d; }
.paws.fox { fill: #3a2a22; }
.paws.lynx { fill: #cfa468; }
.brass { fill: #c4943a; }
.wax { fill: var(--cream); }
.flame { fill: #ffdf85; transform-origin: 280px 203px; animation: flicker 2.3s ease-in-out infinite alternate; }

.thought { fill: var(--wash); }
.thought text { fill: var(--own); }
.noun { font-size: 15px; }
.number { font-size: 36px; }

.stock { fill: #fffdf7; filter: drop-shadow(0 3px 3px #0007); }
.panel { fill: var(--own); }
.ornament { fill: none; stroke: var(--wash); stroke-width: 1.5; }
.playing-card text { fill: var(--wash); font-size: 32px; }
.face-up { animation: turn-over 0.7s ease-out; }
.face-up .panel { fill: none; stroke: var(--own); }
.face-up text { fill: var(--own); font-size: 42px; translate: 0 2px; }

figcaption { display: grid; grid-template-columns: 1fr 1fr; gap: 0 1rem; margin: -1px 0 0; padding: 0.2rem 1rem 0.9rem; background: var(--felt); color: var(--cream); font-size: 0.95rem; }
.seat { display: grid; grid-template-rows: 1fr auto; justify-items: center; gap: 0.45rem; text-align: center; }
p { margin: 0; line-height: 1.3; }
b { color: var(--glow); }
small { display: block; color: #c3d4c8; font-size: 0.8rem; }

.tell { padding: 0.3rem 0.9rem; border: 1px solid #ffffff45; border-radius: 1rem; font-weight: 600; animation: arrive 0.5s; }
.tell.twitching { border-color: var(--gold); background: var(--gold); color: var(--ink); }

/* Lynx sits in the middle, so the candle comes forward and her words go under her. */
.has-lynx .candle { transform-origin: 280px 256px; translate: 0 35px; scale: 0.64; }
.has-lynx .noun { font-size: 16px; }
.has-lynx figcaption { grid-template-columns: repeat(3, minmax(0, 1fr)); column-gap: 0.4rem; padding-inline: 0.4rem; font-size: 0.875rem; }
.has-lynx .seat.fox { order: 1; }
.has-lynx .tell { padding-inline: 0.7rem; }

@keyframes flicker { 0% { rotate: -4deg; } 40% { scale: 0.94 1.06; } 100% { rotate: 5deg; } }
@keyframes turn-over { from { scale: 0 1.25; } 60% { scale: 1.25; } }
@keyframes arrive { from { opacity: 0; scale: 0.7; } 60% { scale: 1.08; } }

/* In a short window, the picture gives way so that the words under it can be seen. */
@media (min-width: 54.01rem) {
  svg { max-height: max(100dvh - 30rem, 12.5rem); }
}

@container (max-width: 28rem) {
  figcaption { gap: 0 0.5rem; padding-inline: 0.5rem; font-size: 0.8rem; }
  small { font-size: 0.72rem; }
  .tell { padding-inline: 0.6rem; }
  .has-lynx figcaption { font-size: 0.8rem; }
  /* Each tell takes two lines, whichever it says, so that the grid doesn't jump between rounds. */
  .has-lynx .tell { width: 5.9rem; padding-inline: 0.8rem; }
}
