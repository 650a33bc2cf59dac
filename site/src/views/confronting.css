.need { color: var(--faint); font-size: 0.88rem; }
.confront { min-height: 3rem; justify-content: start; border: 1px solid var(--blue); border-radius: 10px; background: #fff; color: var(--blue); font-size: 1rem; font-weight: 600; }
.confront:hover { background: var(--pale-blue); }
.stakes { margin-top: 0.6rem; padding-left: 1.2rem; list-style: disc; }
label small { display: block; color: var(--faint); }
