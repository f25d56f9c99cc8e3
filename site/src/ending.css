.ending { display: grid; gap: 0.75rem; animation: rise 0.5s; }
header, .onward { display: flex; flex-wrap: wrap; align-items: center; justify-content: space-between; gap: 0.3rem 1rem; }
h3 { margin: 0; color: var(--gold); font-size: 1.7rem; outline: none; }
p { margin: 0 0 0.35rem; font-size: 0.9rem; line-height: 1.35; }
ul { display: flex; flex-wrap: wrap; gap: 0.25rem; margin: 0; padding: 0; list-style: none; }
li { margin: 0; }

.awards { gap: 0.9rem; font-size: 0.875rem; }
.awards li { display: flex; align-items: center; gap: 0.3rem; color: #8fa398; text-decoration: line-through; }
.awards .won { color: var(--cream); text-decoration: none; }
.awards :global(svg) { width: 1.3rem; height: 1.3rem; }
.won :global(svg) { color: var(--gold); fill: currentColor; animation: pop 0.5s 0.3s backwards; }
.won:nth-child(2) :global(svg) { animation-delay: 0.5s; }
.won:nth-child(3) :global(svg) { animation-delay: 0.7s; }

.stories { display: grid; grid-template-columns: 1fr 1fr; gap: 0.9rem; }
.story-of { padding-left: 0.7rem; border-left: 3px solid var(--glow); }
.story-of.lynx { grid-column: span 2; }
.story-of li { padding: 0.05rem 0.5rem; border-radius: 1rem; background: #ffffff14; color: var(--mist); font-size: 0.75rem; }
s { color: var(--cream); text-decoration-color: #f0777c; }

.primary { min-height: 2.75rem; padding-inline: 1.1rem; background: var(--gold); color: var(--ink); font-weight: 600; }
.primary:hover { background: #ffd97e; }

@keyframes rise { from { opacity: 0; translate: 0 0.6rem; } }
@keyframes pop { from { scale: 0; rotate: -90deg; } 65% { scale: 1.5; } }
