.planner { display: flex; align-items: center; justify-content: space-between; gap: 1rem; min-height: 3.4rem; }
.planner h2 { font-size: 1.1rem; line-height: 1.15; }
.planner button { flex: none; min-height: 2.7rem; font-size: 1rem; }
.allowance { display: flex; flex-wrap: wrap; align-items: center; gap: 0 0.5rem; margin-top: 0.2rem; color: var(--faint); font-size: 0.82rem; }
.allowance svg { height: 1.4rem; }
.spent { opacity: 0.15; }

#film { outline: none; }
.account { display: grid; gap: 0.5rem; padding-block: 0.9rem; font: 1.05rem/1.3 var(--font-heading); }
.onward { justify-self: end; }
.differences { color: var(--blue); }
.remark { animation: arrive 0.3s; }

/* The film stays in sight while the record scrolls by. */
@media (min-width: 901px) {
  .desk { grid-template-rows: auto 1fr; }
  .screening { position: sticky; top: 1rem; grid-area: 1 / 2 / 3; }
}

/* On a phone the board scrolls, so the button stays in reach. */
@media (max-width: 900px) {
  .planner { position: sticky; top: 0; z-index: 1; min-height: 5.4rem; background: var(--sheet); }
}
