@import "stet/look";

@palette { color: #d9a036; gray: warm }

:root {
  --font-heading: "Iowan Old Style", "Palatino Linotype", Palatino, Georgia, "Liberation Serif", serif;
  --font-figures: var(--font-sans);
  --radius: 10px;

  /* These are for the dark page. */
  --night: #10211d;
  --felt: #1f4d3e;
  --cream: #f6edd8;
  --mist: #b4c4b8;
  --gold: #f3c55b;

  /* These are for the solver's paper. */
  --paper: #faf4e4;
  --ink: #2b2920;
  --soft-ink: #665e4a;
  --rule: #d5c9a9;
  --pencil: #a3242c;

  /* These have names of their own because a cell is painted with all of them at once. */
  --hare-wash: #e0eaf6;
  --fox-wash: #fce6cf;
  --lynx-wash: #f3dff2;
}

/* Whatever is a player's, or is seen through their eyes, has their colors: a glow for the dark page,
   and an ink of their own and a wash for the paper. */
.hare, [data-lens="hare"] { --glow: #a5c8f5; --own: #24549b; --wash: var(--hare-wash); }
.fox, [data-lens="fox"] { --glow: #f8ae78; --own: #a8440c; --wash: var(--fox-wash); }
.lynx, [data-lens="lynx"] { --glow: #e3b0f0; --own: #84217f; --wash: var(--lynx-wash); }

body { background: var(--night); }

.app {
  min-height: 100dvh;
  padding: 0 clamp(0.6rem, 3vw, 2.5rem) 2rem;
  background: radial-gradient(70rem 40rem at 28% 18rem, #1d3b32, transparent) var(--night);
  color: var(--cream);
}

.masthead, .table { max-width: 78rem; margin-inline: auto; }
.masthead { display: flex; align-items: center; gap: 0.25rem; min-height: 4rem; }
.masthead h1 { margin: 0 auto 0 0; color: var(--gold); font-size: 1.45rem; font-style: italic; }

.table {
  display: grid;
  grid-template-columns: minmax(0, 10fr) minmax(0, 12fr);
  gap: clamp(1.5rem, 3.5vw, 3rem);
  align-items: start;
}
.story { display: grid; gap: 0.8rem; }

h2, h3 { font-family: var(--font-heading); }
.brief h2 { margin: 0; font-size: 1.9rem; line-height: 1.15; }
.brief h2 small { margin-left: 0.6rem; color: var(--gold); font: 600 0.72rem var(--font-sans); letter-spacing: 0.1em; text-transform: uppercase; white-space: nowrap; }
.brief p { margin: 0.25rem 0 0; color: var(--mist); font-size: 0.95rem; }

@media (min-width: 1700px) and (min-height: 920px) {
  :root { font-size: 120%; }
}

/* The pad stays in view while long hints are scrolled. */
@media (min-width: 54.01rem) and (min-height: 44rem) {
  .table > section { position: sticky; top: 1rem; }
}

/* A cross mustn't change the size of anything. Even below the grid, that would move a page that's
   scrolled. So where a cross changes some words, the unseen ones in data-room keep the room, and the
   element's children are laid over them. */
[data-room] { display: grid; }
[data-room]::before { content: attr(data-room); visibility: hidden; }
[data-room]::before, [data-room] > * { grid-area: 1 / 1; }

.lost { max-width: 30rem; margin: 20vh auto; text-align: center; }

dialog.panel { width: min(56rem, 100vw - 1.2rem); max-width: none; background: #162c26; color: var(--cream); }
/* This one hangs from the top, so that its fields stay put as the list below them changes. */
dialog.panel.new_deal { max-width: 44rem; max-height: 88dvh; margin-top: 6dvh; }
dialog.panel > header { display: flex; align-items: center; justify-content: space-between; }
dialog.panel h2 { margin: 0; font-size: 1.6rem; }
:root:has(:modal) { overflow: hidden; }

@media (max-width: 54rem) {
  .masthead, .table { max-width: 38rem; }
  .table { grid-template-columns: minmax(0, 1fr); gap: 0.9rem; }

  /* In one column, the pad comes between the table and whatever is said about it. */
  .story { display: contents; }
  .story > section { order: 1; }
  .masthead h1 { font-size: 1.3rem; }
  .brief h2 { font-size: 1.5rem; }
  .brief p { font-size: 0.875rem; }
}

@media (prefers-reduced-motion: reduce) {
  *, ::before, ::after { animation: none !important; transition: none !important; }
}
