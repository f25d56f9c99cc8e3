.pad {
  container-type: inline-size;
  display: grid;
  gap: 0.6rem;
  padding: 0.8rem 1.4rem 1rem;
  border-radius: 14px;
  background: var(--paper);
  color: var(--ink);
  box-shadow: 0 3px 0 #d8cba9, 0 6px 0 #b5a782, 0 24px 50px #0007;
}

header {
  display: flex;
  flex-wrap: wrap;
  justify-content: space-between;
  gap: 0 1rem;
  margin-top: -0.4rem;
  padding-bottom: 0.6rem;
  border-bottom: 1px dashed var(--rule);
  color: var(--soft-ink);
  font-size: 0.875rem;
}
p { margin: 0; }
/* The count has the room of the longest one, and no width of its own to change how this line wraps. */
.tally { font-variant-numeric: tabular-nums; }
.tally p { contain: inline-size; text-align: right; white-space: nowrap; }

.verdict { display: grid; place-items: center; min-height: 1.6em; color: #27603f; font-weight: 600; text-align: center; }
.verdict.wrong { color: var(--pencil); }

footer { display: flex; gap: 0.15rem; align-items: center; }
footer .primary { margin-left: auto; min-height: 2.75rem; padding-inline: 1.1rem; background: var(--felt); color: var(--paper); font-weight: 600; }
footer .primary:hover { background: #2b6350; }

@media (max-width: 30rem) {
  .pad { padding: 0.8rem 0.6rem; }
  .tally p { text-align: left; }
  .verdict { min-height: 3em; font-size: 0.875rem; }
  /* Otherwise the final round's longer button pushes the grid and the history off the pad. */
  footer { flex-wrap: wrap; }
  footer button:not(.icon) { padding-inline: 0.55rem; }
}
