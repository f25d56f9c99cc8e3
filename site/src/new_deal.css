.new-deal { display: grid; gap: 0.6rem; }
h3 { margin: 0; color: var(--gold); font-size: 1.15rem; }
p { margin: 0; }

.lengths { display: grid; grid-template-columns: repeat(3, 1fr); gap: 0.5rem; }
.lengths button { display: grid; align-content: start; justify-items: center; gap: 0; height: auto; padding: 0.8rem 0.3rem; white-space: normal; }
.lengths b { font: 700 1.25rem/1.3 var(--font-heading); }
small { color: var(--mist); font-size: 0.78rem; }

.lengths button, select { border: 1px solid #ffffff38; border-radius: 10px; background-color: #1f3932; color: var(--cream); }
.lengths button:hover { border-color: var(--gold); }

.choices { display: grid; grid-template-columns: repeat(4, minmax(0, 1fr)); align-items: start; gap: 0.7rem; }
label { margin: 0; }
select { width: 100%; }

.joins { justify-self: start; color: var(--glow); font-weight: 600; }

ul { display: grid; grid-template-columns: repeat(auto-fill, minmax(12rem, 1fr)); gap: 0.5rem; min-height: 3.6rem; margin: 0; padding: 0; list-style: none; }
li { display: grid; margin: 0; }
.title b { margin-right: 0.3rem; font-family: var(--font-heading); font-size: 1.05rem; }

/* The facts share one row, and the deck's three fields another. */
.fact-choice, .rule-choice { grid-column: span 2; }
.card-choice { grid-column: span 1; }

/* With Lynx that takes twelve columns. */
@media (min-width: 36.01rem) {
  .choices.has-lynx { grid-template-columns: repeat(12, minmax(0, 1fr)); }
  .has-lynx .fact-choice { grid-column: span 4; }
  .has-lynx .card-choice { grid-column: span 3; }
  .has-lynx .rule-choice { grid-column: span 6; }
}

/* On a phone the fields go in pairs, and one that has no partner takes a whole row. */
@media (max-width: 36rem) {
  .card-choice { grid-column: span 2; }
  .fact-choice.lynx, .rule-choice { grid-column: span 4; }
}
