.summary {
  display: flex;
  flex-direction: column;
  justify-content: space-between;
  gap: 1rem;
  min-height: 30rem;
}
.summary :global(:is(td, th)) { background: var(--paper) }
header { padding-top: 0.6rem; text-align: center }
h2 { font-size: 2.6rem; outline: none }
#rank { margin-bottom: 0.3rem; color: var(--thread); font: italic 700 1.6rem var(--font-heading) }
#luck, #splices { color: var(--muted-foreground) }
footer { display: flex; flex-wrap: wrap; align-items: center; justify-content: end; gap: 0.5rem }
#best { flex: 1 0 9rem; font-weight: 700 }

@media (max-width: 760px) {
  .summary { min-height: 0 }
  .summary :global(:is(td, th)) { padding-inline: 0.25rem; font-size: 0.8rem; white-space: normal }
  #best { flex-basis: 100% }
  footer button { flex: 1 }
}
