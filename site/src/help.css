.help { display: grid; grid-template-columns: repeat(auto-fit, minmax(min(18rem, 100%), 1fr)); gap: 0 2.5rem; }
h3 { margin: 0 0 0.3rem; color: var(--gold); font-size: 1.15rem; }
p { margin: 0 0 0.9rem; color: var(--mist); line-height: 1.5; }
b { color: var(--glow, var(--cream)); }
