.member { display: inline-flex; align-items: center; gap: 0.3rem; margin-inline-end: 0.5rem }
