main { outline: none; }
main :global([role="tablist"]) { margin-bottom: 1rem; border-color: var(--rule); counter-reset: stage; }
main :global([role="tabpanel"]) { padding: 0; }
main :global([role="tab"]) { font: 700 1.05rem var(--font-heading); }
main :global([role="tab"])::before { counter-increment: stage; content: counter(stage) "." / ""; color: var(--red); }

@media (max-width: 600px) {
  main :global([role="tablist"]) { justify-content: space-between; gap: 0; }
  main :global([role="tab"]) { padding-inline: 0.2rem; font-size: 0.92rem; }
  main :global([role="tab"])::before { content: none; }
}
