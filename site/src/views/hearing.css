.bench {
  --portrait: 3rem;
  display: grid;
  grid-template-columns: repeat(9, minmax(0, 1fr));
  gap: 0.6rem 0.15rem;
  justify-items: center;
}

.bench button {
  position: relative;
  display: grid;
  gap: 0.3rem;
  align-content: start;
  justify-items: center;
  text-align: center;
  animation: arrive 0.4s;
}

.bench button[aria-pressed="true"] { background: none; font-weight: 700; }
.bench [aria-pressed="true"] :global(.portrait) { box-shadow: 0 0 0 2px var(--paper), 0 0 0 5px var(--green); }
.name { font-size: 0.72rem; line-height: 1.1; }

.count {
  position: absolute;
  top: -0.3rem;
  left: calc(50% + 0.7rem);
  width: 1.15rem;
  border-radius: 50%;
  background: var(--red);
  color: #fff;
  font-size: 0.7rem;
  font-weight: 700;
  line-height: 1.15rem;
}

.vacant {
  display: grid;
  place-items: center;
  width: var(--portrait);
  height: var(--portrait);
  border: 2px dashed var(--rule);
  border-radius: 50%;
  color: var(--faint);
}

.box { display: grid; gap: 1rem; }
.box > .primary, .ask-the-rest { justify-self: end; }
header { --portrait: 6rem; display: flex; align-items: center; gap: 1.1rem; }
h2 { font-size: 1.6rem; }
h2 small { color: var(--faint); font: 0.9rem var(--font-sans); letter-spacing: 0; white-space: nowrap; }
ol { display: grid; gap: 0.7rem; margin: 0; padding: 0; list-style: none; }
li { margin: 0; }
.speech { font: 1.1rem/1.3 var(--font-heading); }
header .speech { margin-top: 0.3rem; font-style: italic; }
.asked { margin-bottom: 0.25rem; color: var(--faint); font-size: 0.82rem; font-weight: 600; }
.question { width: 100%; min-height: 3rem; justify-content: start; border: 1px solid var(--rule); border-radius: 10px; background: none; font-size: 1rem; }
.question:enabled { border-color: var(--green); background: #fff; color: var(--green); font-weight: 600; }
.question:enabled:hover { background: var(--pale-green); }

blockquote {
  --portrait: 2.4rem;
  display: flex;
  align-items: center;
  justify-content: space-between;
  gap: 0.8rem;
  margin: 0;
  padding: 0.6rem 0.9rem;
  border: 0;
  border-radius: 4px 14px 14px;
  background: var(--pale-green);
  color: var(--ink);
  animation: arrive 0.25s;
}

.showdown blockquote { margin-bottom: 0.35rem; background: var(--pale-blue); }
.clerk { color: var(--blue); font-size: 0.88rem; }

@media (max-width: 600px) {
  .bench { grid-template-columns: repeat(5, minmax(0, 1fr)); }
  header { --portrait: 4.5rem; }
}
