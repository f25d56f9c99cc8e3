.casebook { display: grid; grid-template-columns: repeat(auto-fill, minmax(14.5rem, 1fr)); gap: 0.5rem; padding: 0; list-style: none; }
li { margin: 0; }

a {
  display: grid;
  grid-template-columns: 3.6rem 1fr;
  align-content: center;
  gap: 0 0.75rem;
  padding: 0.55rem 0.7rem;
  border: 1px solid #ffffff1c;
  border-radius: 10px;
  background: #ffffff08;
  color: var(--cream);
  line-height: 1.35;
  text-decoration: none;
}
a:hover { background: #ffffff14; }
a[aria-current] { border-color: var(--gold); }

svg { grid-row: span 3; align-self: center; border-radius: 6px; background: var(--paper); fill: var(--felt); }
b { font-family: var(--font-heading); font-size: 1.05rem; }
small { color: var(--mist); }
