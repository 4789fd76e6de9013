.words { font: italic 1.2rem/1.4 var(--font-heading); min-height: 2.8rem }
.hint { margin: -0.6rem 0 0; max-width: none; font-size: 0.9rem }
button.tile { min-height: 2.3rem; cursor: pointer }
button.tile:hover { border: 1px solid var(--input) }
