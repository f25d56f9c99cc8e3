.coach { display: grid; gap: 0.55rem; }
p, .explanation::before { margin: 0; font-size: 0.925rem; line-height: 1.4; }

.reading { padding-left: 0.7rem; border-left: 3px solid var(--glow); color: var(--mist); }
.reading b { color: var(--cream); font-weight: 600; }

.asks { display: flex; flex-wrap: wrap; align-items: center; gap: 0.4rem; margin-top: 0.15rem; }
.label { display: flex; align-items: center; gap: 0.3rem; margin-right: auto; color: var(--gold); font-size: 0.9rem; }

.label small { color: var(--mist); font-size: 0.78rem; }
.asks button { min-height: 2.1rem; padding-inline: 0.8rem; border: 1px solid #ffffff38; background: none; color: var(--cream); }
.asks button:hover { background: #ffffff14; }
.asks button[aria-pressed="true"] { border-color: var(--gold); background: var(--gold); color: var(--ink); }
/* Four buttons need a row to themselves. */
.has-lynx .label { width: 100%; }
.has-lynx button { flex: 1; }

.explanation { display: grid; gap: inherit; }
/* The room that's kept has to be as large as the explanation was, so they share a box. */
.nudge, .explanation::before {
  padding: 0.6rem 0.8rem;
  border: 1px solid #f3c55b77;
  border-radius: 10px;
  background: #f3c55b17;
}

h4 { margin: 0 0 0.3rem; color: var(--mist); font-size: 0.8rem; font-weight: 600; }
ul { display: flex; flex-wrap: wrap; gap: 0.3rem; margin: 0; padding: 0; list-style: none; }
li {
  display: flex;
  flex-wrap: wrap;
  align-items: center;
  gap: 0 0.45rem;
  margin: 0;
  padding: 2px 0.6rem 2px 2px;
  border-radius: 0.9rem;
  background: #ffffff14;
  font-size: 0.8rem;
}
.heard {
  display: grid;
  place-items: center;
  width: 1.5rem;
  height: 1.5rem;
  border-radius: 50%;
  background: oklch(0.5 0.13 var(--hue));
  color: white;
}
.lone .heard { background: var(--paper); color: var(--ink); }
.deal { white-space: nowrap; word-spacing: -0.12em; }
.deal + .deal { padding-left: 0.45rem; border-left: 1px solid #ffffff38; }
.crossed { color: var(--mist); text-decoration: line-through 2px #f0777c; }
.none, .aside { color: var(--mist); font-size: 0.8rem; font-style: italic; }

@media (max-width: 30rem) {
  .label { width: 100%; }
  .asks button { flex: 1; min-height: 2.5rem; }
}
