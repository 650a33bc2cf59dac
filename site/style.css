@import "stet/look";

@palette { color: #2f6b3a; gray: warm }

:root {
  --paper: #f6efdc;
  --sheet: #fffaf0;
  --rule: #dccfae;
  --ink: #3b3328;
  --faint: #6f6450;
  --green: #28553a;
  --pale-green: #e3efd0;
  --red: #b5362b;
  --pale-red: #fbe3d9;
  --blue: #2b6399;
  --pale-blue: #dfecf7;
  --gold: #f6c945;
  --lift: 0 1px 2px #3b33281a, 0 6px 18px #3b332812;
  --font-heading: "Iowan Old Style", "Palatino Linotype", Palatino, Georgia, "Liberation Serif", serif;
}

body { background: var(--paper); color: var(--ink); }

.page { min-height: 100dvh; padding: 14px max(1rem, 50% - 41rem) 3rem; background: var(--paper); color: var(--ink); }

/* The bunting along the top of the page. */
.page::before {
  content: "";
  position: absolute;
  inset: 0 0 auto;
  height: 14px;
  background: repeating-linear-gradient(90deg, #d9483b 0 24px, #f6c945 0 48px, #3f7fbf 0 72px, #6da25b 0 96px);
  mask: conic-gradient(from -36deg at 50% 100%, #000 72deg, #0000 0) 0 0 / 24px 100%;
}

p { margin: 0; }
h2, h3 { margin: 0; font-family: var(--font-heading); font-weight: 700; }
h2 { font-size: 1.25rem; }

.kicker { color: var(--red); font-size: 0.75rem; font-weight: 700; letter-spacing: 0.1em; text-transform: uppercase; }
.saved { color: #26722f; }
.flattened { color: var(--red); }
.desk { display: grid; grid-template-columns: minmax(0, 1fr) minmax(0, 1fr); gap: 1.5rem; align-items: start; }
.pane { display: grid; gap: 1rem; align-content: start; min-width: 0; }

.sheet {
  padding: 1.2rem;
  border: 1px solid var(--rule);
  border-radius: 12px;
  background: var(--sheet);
  box-shadow: var(--lift);
}

.pinboard { container-type: inline-size; display: grid; gap: 0.7rem; padding: 1rem; }

.portrait { flex: none; width: var(--portrait, 2.5rem); height: var(--portrait, 2.5rem); border-radius: 50%; }

@keyframes arrive {
  from { opacity: 0; transform: translateY(6px) scale(0.96); }
}

@media (max-width: 900px) {
  .desk { grid-template-columns: minmax(0, 1fr); }
}

@media (prefers-reduced-motion: reduce) {
  .page * { animation: none !important; transition: none !important; }
}
