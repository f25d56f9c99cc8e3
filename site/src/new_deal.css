.new-deal { display: grid; gap: 0.6rem; }
h3 { margin: 0; color: var(--gold); font-size: 1.15rem; }
p { margin: 0; }

.lengths { display: grid; grid-template-columns: repeat(3, 1fr); gap: 0.5rem; }
.lengths button { display: grid; align-content: start; justify-items: center; gap: 0; height: auto; padding: 0.8rem 0.3rem; white-space: normal; }
.lengths b { font: 700 1.25rem/1.3 var(--font-heading); }
small { color: var(--mist); font-size: 0.78rem; }

.lengths button, select { border: 1px solid #ffffff38; border-radius: 10px; background-color: #1f3932; color: var(--cream); }
.lengths button:hover { border-color: var(--gold); }

.choices { display: grid; grid-template-columns: repeat(4, minmax(0, 1fr)); align-items: start; gap: 0.7rem; }
label { grid-column: span 2; margin: 0; }
label:not(.rule, .joins, :has(small)) { grid-column: span 1; }
select { width: 100%; }

.joins { grid-column: auto; justify-self: start; color: var(--glow); font-weight: 600; }

ul { display: grid; grid-template-columns: repeat(auto-fill, minmax(12rem, 1fr)); gap: 0.5rem; min-height: 3.6rem; margin: 0; padding: 0; list-style: none; }
li { display: grid; margin: 0; }
.title b { margin-right: 0.3rem; font-family: var(--font-heading); font-size: 1.05rem; }

@media (max-width: 36rem) {
  label:not(.rule, .joins, :has(small)) { grid-column: span 2; }
  .rule { grid-column: span 4; }
  .has-lynx label:nth-child(3) { grid-column: span 4; }
}

/* The three facts share a row. */
@media (min-width: 36.01rem) {
  .choices.has-lynx { grid-template-columns: repeat(12, minmax(0, 1fr)); }
  .has-lynx label:has(small) { grid-column: span 4; }
  .has-lynx label:not(.rule, :has(small)) { grid-column: span 3; }
  .has-lynx .rule { grid-column: span 6; }
}
