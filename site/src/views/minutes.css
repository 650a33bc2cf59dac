.minutes { display: grid; grid-template-columns: minmax(0, 1fr); gap: 0.5rem; padding-block: 0.9rem; }
header { display: flex; align-items: baseline; justify-content: space-between; gap: 1rem; }
.minutes :global(tr) { --row-background: var(--sheet); }
.minutes :global(th) { background: var(--sheet); }
.minutes :global(td) button { white-space: normal; text-align: start; }
