form { max-width: none }
.pasted { min-height: 21rem; max-height: 32rem; font: 0.85rem/1.6 ui-monospace, "Liberation Mono", monospace; white-space: pre }
label h2 { margin: 0 }
.ticks { display: grid; grid-template-columns: 1fr 1fr }
fieldset { display: grid; gap: 0.35rem; margin: 0; padding: 0; border: 0 }
