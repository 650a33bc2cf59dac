.record { display: grid; grid-template-columns: minmax(0, 1fr); gap: 0.5rem; padding-block: 0.9rem; }
header { display: flex; align-items: baseline; justify-content: space-between; gap: 1rem; }
.record :global(tr) { --row-background: var(--sheet); }
.record :global(th) { background: var(--sheet); }
.record :global(td) { white-space: normal; }
.record :global(td) button { white-space: normal; text-align: start; }

/* Beside the film, five columns have to fit in half the window. */
@media (min-width: 901px) {
  .record :global(th), .record :global(td) { padding-inline: 0.35rem; white-space: normal; }
}
