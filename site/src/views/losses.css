.losses { margin-block: 0.6rem; }
