.masthead { display: flex; flex-wrap: wrap; align-items: baseline; gap: 0 0.8rem; padding-top: 0.6rem; }
h1 { color: var(--green); font-size: 1.6rem; }
.case-number { margin-right: auto; color: var(--faint); white-space: nowrap; }
.tools { display: flex; flex-wrap: wrap; align-self: center; margin-inline: -0.6rem; }
h2 { outline: none; font-size: 1.5rem; }
ol { margin-block: 1rem; padding-left: 1.6rem; list-style: decimal; }
li + li { margin-top: 0.6rem; }

/* Without their icons, the four buttons fit on one line of a phone. */
@media (max-width: 420px) {
  .tools :global(svg) { display: none; }
}
