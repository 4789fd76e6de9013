select { width: 22rem; max-width: 100%; margin-top: 0.3rem; text-overflow: ellipsis }
.ignored { display: grid; gap: 0.5rem }
.ignored p { margin: 0; max-width: none }
