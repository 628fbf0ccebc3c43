.bench { display: grid; gap: 0.6rem }

/* The bench keeps its place under the dice tray, so that the page doesn't jump at a roll. */
.covered { visibility: hidden }

header, footer { display: flex; flex-wrap: wrap; align-items: center; gap: 0.5rem 0.8rem }

.strands {
  display: flex;
  flex-wrap: wrap;
  align-content: center;
  gap: 0.7rem 1.4rem;
  min-height: 8.6rem;
  padding: 1.1rem 1.2rem;
  border-radius: 10px;
  outline: 1.5px dashed #ffffff30;
  outline-offset: -6px;
  background: repeating-linear-gradient(45deg, #ffffff06 0 2px, transparent 2px 5px), #26404e;
}

.segmented [aria-pressed="true"] { background: var(--ink); color: white }
#splits { padding: 0.15rem 0.7rem; border-radius: 1rem; background: #dcece3; color: #14583f; white-space: nowrap }
#splits.spent { background: #f6ddd6; color: #962718 }

/* The hint keeps its height as its words change, so that the rope doesn't move under a finger. */
#hint { flex: 1; align-content: center; height: 2.3rem; color: var(--muted-foreground); font-size: 0.9rem; line-height: 1.15rem }
#hint.refused { color: var(--thread) }
.take-back { display: flex; margin-inline-start: auto }
.budget { flex: 1 1 16rem; line-height: 1.3 }
#left { color: var(--muted-foreground); font-size: 0.85rem }

.first-roll { display: flex; flex-wrap: wrap; align-items: center; gap: 0.1rem 0.6rem; line-height: 1.2 }
.faces { --die: var(--short); --die-ink: var(--ink); --die-text: 22px; display: flex; flex-wrap: wrap; gap: 0.2rem }
.faces span { width: 1.8rem }
#gap { flex: 1 1 12rem }
#obstacle { color: var(--thread); font-size: 0.9rem }

/* The toolbar is still one row here, and the hint needs the room. */
@media (min-width: 901px) and (max-width: 1000px) {
  .take-back button { padding-inline: 0.45rem }
  .take-back :global(svg) { display: none }
}

@media (max-width: 900px) {
  header { display: grid; grid-template-columns: auto 1fr auto }
  #splits, #hint { grid-column: span 2 }
  #splits { justify-self: end }
  #obstacle { flex-basis: 100%; min-height: 2.4em; align-content: center }
}

@media (max-width: 760px) {
  /* Here the bench does make way, which brings the giant back into sight for the roll. */
  .covered { display: none }
  footer button { flex: 1; min-width: 0; min-height: 2.6rem }
  header { gap: 0.3rem }
  .segmented button, .take-back button { gap: 0.25rem; padding-inline: 0.45rem }
  #splits { font-size: 0.85rem }
  #hint, #obstacle { font-size: 0.8rem }
  .budget { flex-basis: 100% }
  .strands { gap: 0.25rem 0.9rem; padding: 0.8rem }
}

/* Reset rope takes two lines, so that it shares the hint's row and the rope stays where it is. */
@media (max-width: 480px) {
  .take-back button { width: min-content; padding: 0 0.4rem; font-size: 0.85rem; line-height: 1; white-space: normal }
  .take-back :global(svg) { display: none }
}

/* The hint may need a third line here, and borrows the room for it from the gaps. */
@media (max-width: 389px) {
  #hint { height: 2.85rem; margin-block: -0.275rem; line-height: 0.95rem }
}

@media (max-width: 359px) {
  header :global(svg) { display: none }
}
