.player {
  position: relative;
  margin: 0;
  overflow: hidden;
  border: 1px solid var(--rule);
  border-radius: 12px;
  background: var(--sheet);
  box-shadow: var(--lift);
}

.player :global(.scene) { display: block; width: 100%; }

.film-title {
  position: absolute;
  top: 0.6rem;
  left: 0.6rem;
  padding: 0.15rem 0.6rem;
  border-radius: 4px;
  background: var(--ink);
  color: var(--sheet);
  font-size: 0.75rem;
  font-weight: 600;
  letter-spacing: 0.06em;
  text-transform: uppercase;
}

figcaption {
  display: flex;
  align-items: center;
  gap: 0.6rem;
  min-height: 2.6rem;
  padding: 0.3rem 0.9rem;
  background: var(--green);
  color: var(--sheet);
  font: italic 1.05rem/1.2 var(--font-heading);
}

.controls { display: flex; align-items: center; gap: 0.5rem; padding: 0.2rem 0.4rem; }
.controls input { flex: 1; min-width: 0; }

@media (max-width: 600px) {
  figcaption { min-height: 3.1rem; font-size: 0.95rem; }
  .film-title { top: 0.3rem; left: 0.3rem; font-size: 0.62rem; }
}
