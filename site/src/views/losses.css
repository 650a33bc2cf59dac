.losses { margin-block: 0.6rem; border: 1px solid var(--red); background: var(--pale-red); }
