.help { width: min(37rem, 100vw - 1rem); max-width: none; background: var(--paper) }
h2 { outline: none }
p { margin-block: 0.6rem }
.moves { display: grid; grid-template-columns: auto 1fr; gap: 0.6rem 1rem; margin-block: 1rem }
dt { margin: 0; color: var(--thread); font: 700 1.1rem/1.3 var(--font-heading) }
dd { margin: 0 }
button { width: 100%; margin-top: 1rem }
