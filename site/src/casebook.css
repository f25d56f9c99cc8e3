.casebook { display: grid; grid-template-columns: repeat(auto-fill, minmax(14.5rem, 1fr)); gap: 0.5rem; padding: 0; list-style: none; }
li { display: grid; margin: 0; }
li > :global(.tile) { grid-template-columns: 3.6rem 1fr; }

svg { grid-row: span 3; align-self: center; border-radius: 6px; background: var(--paper); fill: var(--felt); }
b { font-family: var(--font-heading); font-size: 1.05rem; }
small { color: var(--mist); }
