.member { display: inline-flex; align-items: center; gap: 0.3rem; margin-inline-end: 0.5rem }
.addressed { display: flex; align-items: center; gap: 0.75rem }
.addressed span { white-space: pre-wrap; overflow-wrap: anywhere }
.addressed button { flex: none }
