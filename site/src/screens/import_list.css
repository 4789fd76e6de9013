.ticks { display: grid; grid-template-columns: 1fr 1fr }
fieldset { display: grid; gap: 0.35rem; margin: 0; padding: 0; border: 0 }
