.people { container-type: inline-size; padding-block: 1rem 0.4rem; }
.rule { display: flex; gap: 0.7rem; padding-bottom: 0.8rem; color: var(--faint); font-size: 0.88rem; }
.muted { padding-block: 1rem; }

.person {
  display: grid;
  grid-template-columns: auto minmax(0, 1fr) 17.5rem;
  align-items: center;
  gap: 0.4rem 0.7rem;
  padding-block: 0.45rem;
  border-top: 1px solid var(--rule);
}

.about { line-height: 1.25; }
.results { display: flex; flex-wrap: wrap; gap: 0 0.8rem; color: var(--faint); font-size: 0.78rem; font-weight: 600; }
.choices { display: grid; grid-template-columns: repeat(3, 1fr); gap: 0.25rem; }

.choices button {
  min-height: 2.6rem;
  padding: 0.15rem 0.7rem;
  border: 1px solid #c4b48c;
  background: #fff;
  font-size: 0.78rem;
  line-height: 1.1;
  white-space: normal;
}

.choices button:enabled:hover { border-color: var(--ink); }
.choices button[aria-pressed="true"] { border-color: transparent; background: var(--tone); color: #fff; font-weight: 700; opacity: 1; }
.choice-no_difference { --tone: var(--green); }
.choice-in_pair { --tone: #a35a10; }
.choice-alone { --tone: var(--red); }

.report { display: grid; gap: 0.6rem; padding: 2rem; border-radius: 3px; background: #fff; text-align: center; }
.report h2 { padding-bottom: 0.8rem; border-bottom: 3px double var(--ink); font-size: 1.5rem; line-height: 1.15; }
.report ol { margin: 0.4rem 0; padding-left: 1.4rem; font: 1.05rem/1.4 var(--font-heading); list-style: decimal; text-align: start; }
.report li + li { margin-top: 0.7rem; }
.report button { justify-self: center; min-height: 2.8rem; font-size: 1rem; }

.published {
  justify-self: end;
  padding: 0.1rem 0.8rem;
  border: 3px solid;
  border-radius: 6px;
  color: var(--red);
  font-size: 1.3rem;
  font-weight: 700;
  text-transform: uppercase;
  rotate: -7deg;
}

@media (min-width: 901px) {
  .desk { grid-template-columns: minmax(0, 3fr) minmax(0, 2fr); }
  .report { position: sticky; top: 1rem; }
}

@container (max-width: 34rem) {
  .person { grid-template-columns: auto minmax(0, 1fr); padding-block: 0.7rem; }
  .choices { grid-column: 1 / -1; }
}
