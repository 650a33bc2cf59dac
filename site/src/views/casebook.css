.casebook { width: min(62rem, 100vw - 1rem); max-width: none; }
header { display: flex; align-items: center; justify-content: space-between; gap: 1rem; margin-bottom: 0.8rem; }
h2 { font-size: 1.5rem; }
.lines { max-height: calc(100dvh - 12rem); }
.lines :global(tr) { padding-inline: 0.5rem; }
.row-link { color: var(--green); font-weight: 600; }
.badge { background: var(--green); color: #fff; }

/* This keeps a line's focus ring off its number. */
@media (min-width: 901px) {
  .lines :global(tr > :first-child) { padding-left: 0.5rem; }
}

@media (max-width: 600px) {
  .casebook { padding: 1rem; }
}
