.board {
  --arrow: 1.7rem;
  --card: minmax(0, 1fr) var(--arrow);
  display: grid;
  grid-template-columns: var(--card) var(--card) minmax(0, 0.8fr);
  grid-auto-rows: minmax(3.9rem, 1fr);
  row-gap: 0.45rem;
}

.board.deep { --arrow: 1.3rem; --portrait: 2rem; grid-template-columns: var(--card) var(--card) var(--card) minmax(0, 0.76fr); }
.cell { display: grid; }

.unknown {
  display: grid;
  place-items: center;
  border: 2px dashed var(--rule);
  border-radius: 10px;
  color: var(--faint);
}

.decision {
  display: flex;
  align-items: center;
  justify-content: start;
  gap: 0.45rem;
  padding: 0.25rem 0.45rem;
  border: 1px solid #c4b48c;
  border-radius: 10px;
  background: #fff;
  box-shadow: 0 1px 2px #3b33281f;
  animation: arrive 0.4s;
  transition: background 0.2s, box-shadow 0.2s;
}

.decision:hover { border-color: var(--blue); }
.decision[aria-pressed="true"], .changed { border-color: var(--blue); background: var(--pale-blue); }
.decision[aria-pressed="true"] { box-shadow: 0 0 0 2px var(--blue); }
.knocked_on { border: 1px dashed var(--blue); background: #f1f6fb; }
:is(.changed, .knocked_on) .deed { text-decoration: line-through; }
.words { display: grid; gap: 0.1rem; min-width: 0; line-height: 1.1; }
.who { color: var(--faint); font-size: 0.75rem; }
.deed { font-size: 0.88rem; font-weight: 600; }
.deep .deed { font-size: 0.8rem; }
.fate, .stamp { font-size: 0.7rem; font-weight: 700; }
.fate { color: var(--blue); }

.arrow { align-self: center; width: 100%; }
.arrow, .sample { fill: none; stroke: var(--faint); stroke-width: 2; stroke-linecap: round; stroke-linejoin: round; }
.alleged .shaft, .imagined .shaft { stroke-dasharray: 1 4.5; }
.real { stroke: var(--red); stroke-width: 3; }

.mishap {
  display: grid;
  place-content: center;
  justify-items: center;
  gap: 0.15rem;
  padding: 0.25rem 0.4rem;
  border-radius: 10px;
  background: var(--pale-red);
  color: var(--red);
  font-size: 0.82rem;
  font-weight: 600;
  line-height: 1.1;
  text-align: center;
  transition: background 0.4s, color 0.4s;
}

.origin { padding: 0.1rem 0.3rem; border-radius: 5px; background: #fff; color: var(--ink); font-size: 0.7rem; }
.mishap.averted, .upshot.spared { background: var(--green); color: #fff; }

.upshot {
  padding: 0.45rem 0.8rem;
  border-radius: 10px;
  background: var(--red);
  color: #fff;
  font: 1.05rem var(--font-heading);
  text-align: center;
  transition: background 0.4s;
}

.key { display: grid; gap: 0.15rem; margin: 0; padding: 0; color: var(--faint); font-size: 0.82rem; line-height: 1.25; list-style: none; }
.key li { display: grid; grid-template-columns: 1.5rem minmax(0, 1fr); gap: 0.5rem; align-items: start; margin: 0; }

@container (max-width: 34rem) {
  .board, .board.deep { --arrow: 1rem; --portrait: 1.7rem; }
  .decision { flex-direction: column; justify-content: center; gap: 0.15rem; padding-inline: 0.15rem; text-align: center; }
  .deed { font-size: 0.76rem; }
  .deep .deed, .deep .mishap, .who { font-size: 0.68rem; }
  .fate, .stamp { font-size: 0.64rem; }
  .origin { padding-inline: 0.1rem; font-size: 0.64rem; font-weight: 400; }
  .deep .mishap { padding-inline: 0.1rem; }
  .mishap { font-size: 0.74rem; }
}
