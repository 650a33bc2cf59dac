.gazette { margin-bottom: 1.5rem; padding: clamp(1rem, 3vw, 1.2rem) clamp(1rem, 3vw, 2rem); border-radius: 3px; animation: arrive 0.6s; }

.nameplate {
  padding-bottom: 0.4rem;
  border-bottom: 4px double var(--ink);
  font: italic 700 clamp(1.6rem, 4vw, 2.4rem) / 1.2 var(--font-heading);
  text-align: center;
}

.front { display: grid; grid-template-columns: minmax(0, 3fr) minmax(0, 2fr); gap: 1.5rem; align-items: center; padding-block: 1rem; }
.splash { display: grid; gap: 1rem; }
.splash h2 { font-size: clamp(2rem, 4.6vw, 3.6rem); line-height: 1; }
.splash p { max-width: 40rem; font: 1.25rem/1.35 var(--font-heading); }
.splash button { justify-self: start; min-height: 2.8rem; font-size: 1rem; }
.totals { display: flex; flex-wrap: wrap; gap: 0.6rem 2.4rem; margin: 0; }
dt { color: var(--faint); font-size: 0.8rem; }
dd { margin: 0; font: 700 2rem/1.1 var(--font-heading); }

.stories { display: grid; grid-template-columns: repeat(3, minmax(0, 1fr)); gap: 0 2rem; }
.story { --portrait: 2.9rem; display: grid; gap: 0.4rem; align-content: start; padding-block: 0.9rem; border-top: 1px solid var(--ink); }
.story header { display: flex; align-items: center; gap: 0.7rem; margin: 0; }
.story h3 { font-size: 1.15rem; line-height: 1.15; }
.story p, .truth p:not(.muted) { font: 1.02rem/1.35 var(--font-heading); }
.gazette .grudge { color: var(--red); font-style: italic; }
.fairness { color: var(--green); font-size: 0.7rem; font-weight: 700; letter-spacing: 0.08em; text-transform: uppercase; }
.unfair { color: var(--red); }
.truth { display: grid; gap: 0.9rem; }

@media (max-width: 900px) {
  .front, .stories { grid-template-columns: minmax(0, 1fr); }
  .totals { display: grid; grid-template-columns: 1fr 1fr; }
}
