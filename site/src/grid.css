/* Everything is sized from --cell, which is the most that fits both the pad and the window. */
.board {
  --edge: clamp(2.6rem, 10cqw, 3.9rem);
  --cell: min(
    (100cqw - var(--edge)) / var(--columns),
    max(100dvh - 22rem, 20rem) / var(--rows),
    10rem
  );
  display: grid;
  grid-template: max(var(--edge), 3.1rem) auto / var(--edge) auto;
  justify-content: center;
  user-select: none;
}

.axis { display: flex; align-items: center; justify-content: space-between; color: var(--own); }
.axis.fox { grid-area: 1 / 2; flex-direction: column; padding-bottom: 0.3rem; }
.axis.hare { grid-area: 2 / 1; padding-right: 0.4rem; }
.axis-title { font: 600 0.7rem/1 var(--font-sans); letter-spacing: 0.1em; text-transform: uppercase; }
.hare .axis-title { writing-mode: vertical-rl; text-orientation: sideways; rotate: 180deg; }
.axis-cards { display: grid; place-items: center; }
.fox .axis-cards { grid-auto-flow: column; grid-auto-columns: var(--cell); }
.hare .axis-cards { grid-auto-rows: var(--cell); }

.axis-card {
  display: grid;
  place-items: center;
  width: calc(var(--edge) * 0.44);
  height: calc(var(--edge) * 0.6);
  border: 1.5px solid;
  border-radius: 4px;
  background: #fffdf7;
  font: 700 calc(var(--edge) * 0.32) / 1 var(--font-figures);
  transition: background 0.12s, color 0.12s;
}
.axis-card.lit { border-color: var(--own); background: var(--own); color: white; }

.cells {
  grid-area: 2 / 2;
  position: relative;
  isolation: isolate;
  display: grid;
  grid-template-columns: repeat(var(--columns), var(--cell));
  grid-auto-rows: var(--cell);
}

.cell, .void { margin: calc(var(--cell) * var(--cell-margin)); border-radius: calc(var(--cell) * var(--cell-radius)); }
.void { background: radial-gradient(circle, var(--rule) 1.5px, transparent 2px); }

.cell {
  position: relative;
  width: auto;
  min-width: 0;
  min-height: 0;
  padding: 0;
  background: linear-gradient(135deg, var(--hare-wash) 50%, var(--fox-wash) 50%);
  box-shadow: inset 0 0 0 1px #0000001a;
  opacity: 1;
  cursor: pointer;
  touch-action: manipulation;
}
/* The :where lets a cell that's crossed, gone or found override this. */
:where(.has-lynx) .cell { background: linear-gradient(165deg, var(--hare-wash) 35%, var(--lynx-wash) 0 var(--lynx-end, 65%), var(--fox-wash) 0); }
.cell:focus-visible { outline: 3px solid var(--ink); outline-offset: -3px; }
[data-lens] .cell.open { background: var(--wash); }
.cell.nudged::after {
  content: "";
  position: absolute;
  inset: 0;
  z-index: 1;
  border-radius: inherit;
  box-shadow: 0 0 0 5px #e2a414;
  pointer-events: none;
  forced-color-adjust: none;
  animation: beckon 0.8s 3;
}
.cell.crossed { background: #e7dfcc; }
.cell.gone { --wash: #efe6d1; background: var(--wash); box-shadow: none; cursor: default; }
.cell.found { z-index: 1; background: var(--gold); box-shadow: 0 0 0 3px #fff8, 0 0 24px var(--gold); cursor: default; }
@media (hover: hover) {
  .cell:is(.open, .crossed):hover { box-shadow: inset 0 0 0 2px var(--ink); }
}

/* A bead is one player's number. These rules are all that size the beads and show their captions,
   and just one of them fits each grid. */
.board.roomy:not(.has-lynx) {
  --bead-width: calc(var(--cell) * 0.3);
  --bead-height: var(--bead-width);
  --bead-text: calc(var(--cell) * 0.22);
  --captions: block;
}
.board.regular:not(.has-lynx) {
  --bead-width: calc(var(--cell) * 0.44);
  --bead-height: var(--bead-width);
  --bead-text: calc(var(--cell) * 0.29);
}
.board.dense:not(.has-lynx) {
  --bead-width: calc(var(--cell) * 0.44);
  --bead-height: var(--bead-width);
  --bead-text: max(var(--cell) * 0.31, 0.75rem);
}
.board.has-lynx:not(.roomy) {
  --bead-width: 48%;
  --bead-height: 31%;
  --bead-text: max(var(--cell) * 0.26, 0.8125rem);
}
@container (width > 26rem) {
  .board.has-lynx.roomy {
    --bead-width: 32%;
    --bead-height: 24%;
    --bead-text: calc(var(--cell) * 0.21);
    --captions: block;
    --lynx-end: 71%;
  }
}
@container (width <= 26rem) {
  /* On a phone, three captions would crowd the numbers. */
  .board.has-lynx.roomy {
    --bead-width: 44%;
    --bead-height: 30%;
    --bead-text: calc(var(--cell) * 0.26);
  }
  /* And a patch mustn't bite into the edge of a small cell. */
  .dense .patch { line-height: 0.88; }
}

.bead, .seen, .caption, .fell-in { position: absolute; z-index: 3; line-height: 1; }
.bead, .seen { display: grid; place-items: center; border-radius: 50%; translate: -50% -50%; }
.bead {
  width: var(--bead-width);
  height: var(--bead-height);
  color: var(--own);
  font: 700 var(--bead-text) / 1 var(--font-figures);
}
.bead.alike { background: var(--own); color: white; }
.caption { display: var(--captions, none); color: var(--own); font-size: max(var(--cell) * 0.085, 0.55rem); }

/* Two numbers are in opposite corners. The threads are tied to these places, and to those below, by
   place_in_cell in geometry.stet. */
.bead.hare { inset: 30% auto auto 30%; }
.bead.fox { inset: 70% auto auto 70%; }
.caption.hare { inset: 6% auto auto 8%; }
.caption.fox { inset: auto 8% 6% auto; }

/* Three numbers go down in steps, in the order of the seats, so that each has a line to itself. */
.has-lynx .bead { place-content: center; border-radius: 1em; }
.has-lynx .bead.hare { inset: 18.5% auto auto 25%; }
.has-lynx .bead.lynx { inset: 50% auto auto 50%; }
.has-lynx .bead.fox { inset: 81.5% auto auto 75%; }
.has-lynx .caption { white-space: normal; }
.has-lynx .caption.hare { inset: 18.5% 0 auto 43%; translate: 0 -50%; }
.has-lynx .caption.lynx { inset: 62% 0 auto; text-align: center; }
.has-lynx .caption.fox { inset: 85% 43% auto 0; translate: 0 -50%; text-align: right; }

/* Seen through one player's eyes, a cell has one number, which is the same on every kind of grid. */
.seen {
  inset: 50% auto auto 50%;
  width: calc(var(--cell) * 0.56);
  height: calc(var(--cell) * 0.56);
  background: oklch(0.5 0.13 var(--hue));
  color: white;
  font: 700 max(var(--cell) * 0.29, 0.72rem) / 1 var(--font-figures);
}
.seen.lone { border: 1.5px dashed var(--soft-ink); background: none; color: var(--ink); }

.fell-in { inset: auto 7% 7% auto; color: #7a6d52; font-size: max(var(--cell) * 0.13, 0.6rem); }

/* A crossed deal counts until the round is over, so a halo keeps its numbers legible. */
.crossed :is(.bead:not(.alike), .lone, .caption) { paint-order: stroke; -webkit-text-stroke: 0.22em #e7dfcc; }
/* Elsewhere a thread would show through a number, so it has a patch of the color that it's on. */
.patch { margin-inline: -0.1em; padding-inline: 0.1em; border-radius: 0.3em; }
.open :not(.alike) > .patch, .open .seen.lone, .board:not(.solved) .gone .patch { background: var(--wash); }
/* A caption's patch mustn't bite into a lit number. */
.open .caption { z-index: 2; }

/* In the end, the grid is a map of the puzzle. The longer a deal lasted, the deeper its color. */
.solved .gone {
  background: color-mix(in oklab, #8fbfa2 calc(var(--lateness) * 100%), #f3ecd9);
  transition: background 0.5s calc(var(--lateness) * 0.9s);
}
.solved .gone .cross { opacity: 0; }
.solved .fell-in { inset: 50% auto auto 50%; translate: -50% -50%; color: #2c4a3a; font-size: max(var(--cell) * 0.2, 0.8rem); }
.answer {
  position: absolute;
  inset: 0;
  display: grid;
  place-items: center;
  color: var(--ink);
  font: 700 calc(var(--cell) * 0.31) / 1 var(--font-figures);
  white-space: nowrap;
  word-spacing: -0.15em;
}

.cross { position: absolute; z-index: 2; inset: 0; width: 100%; height: 100%; pointer-events: none; }
.cross path { fill: none; stroke: var(--pencil); stroke-width: 6; stroke-linecap: round; }
.roomy .cross path { stroke-width: 4; }
.crossed .cross path { opacity: 0.75; stroke-dasharray: 1 2; animation: pencil 0.11s backwards; }
.crossed .cross path + path { animation-delay: 0.09s; }
.gone .cross { scale: 0.6; transition: scale 0.4s; }
.gone .cross path { stroke: #cbbf9f; transition: stroke 0.4s; }

@keyframes pencil { from { stroke-dashoffset: 1.1; } }
@keyframes beckon { 50% { inset: -4px; } }
