main {
  display: grid;
  grid-template-columns: minmax(0, 5fr) minmax(0, 7fr);
  gap: 0.7rem;
  max-width: 78rem;
  margin: auto;
  padding: 0.6rem 1rem 1rem;
  background: none;
  color: var(--ink);
}

.masthead { display: flex; align-items: center; gap: 0.3rem; grid-column: 1 / -1 }
h1 { flex: 1; font-size: clamp(1.1rem, 3.4vw, 1.9rem); font-style: italic; line-height: 1.1 }

.purse { display: flex; align-items: center; gap: 0.4rem; margin-inline-end: 0.6rem }
#purse { font-size: 1rem; animation: clink 0.5s }
@keyframes clink { 40% { scale: 1.35; rotate: -12deg } }

.worktop { display: grid; grid-column: 1 / -1; grid-template-columns: minmax(0, 1fr) }
.worktop > :global(section) { grid-area: 1 / 1 }

@media (max-width: 760px) {
  main { display: flex; flex-direction: column; gap: 0.5rem; padding: 0.5rem }
  .purse { margin: 0 }
  .purse span { position: absolute; width: 1px; overflow: hidden; clip-path: inset(50%) }
}
