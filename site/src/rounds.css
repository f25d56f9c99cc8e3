.rounds { display: flex; flex-wrap: wrap; align-items: center; justify-content: space-between; gap: 0.3rem 1rem; }
h3 { margin: 0; font-size: 1.35rem; }
ol { display: flex; flex-wrap: wrap; gap: 0.25rem; margin: 0; padding: 0; list-style: none; }

li {
  display: grid;
  place-items: center;
  width: 2.15rem;
  height: 1.9rem;
  margin: 0;
  border: 1px dashed #b5a782;
  border-radius: 7px;
  color: var(--soft-ink);
  font-size: 0.75rem;
}
li:has(svg) { border: 1px solid transparent; background: var(--felt); }
li[aria-current] { box-shadow: 0 0 0 2px #e2a414; }
svg { width: 100%; height: 100%; }

.small-rounds { display: flex; flex-wrap: wrap; gap: 2px; }
.small-rounds > span {
  display: grid;
  place-items: center;
  width: 1.6rem;
  height: 1.45rem;
  border: 1px dashed #ffffff38;
  border-radius: 5px;
  color: var(--mist);
  font-size: 0.7rem;
}
.small-rounds > span:has(svg) { border: none; background: var(--felt); }

.ear { fill: none; stroke: var(--glow); stroke-width: 1.4; stroke-linejoin: round; transform-box: fill-box; transform-origin: bottom; }
.twitching { fill: var(--gold); stroke: var(--gold); }
.hare.twitching { rotate: -18deg; }
.fox.twitching { rotate: 18deg; }
.lynx.twitching { rotate: 12deg; }

/* Lynx's ear is between the others, as she is at the table. */
.has-lynx li { width: 2.9rem; }
.small-rounds.has-lynx > span { width: 2.25rem; }
.has-lynx .fox { translate: 16px; }

@media (max-width: 30rem) {
  li { width: 1.85rem; height: 1.65rem; }
  .has-lynx li { width: 2.6rem; }
}

/* A high-contrast theme takes away the felt, but leaves a picture's colors, so this has its own. */
@media (forced-colors: active) {
  svg { border-radius: inherit; background: var(--felt); }
}
