ol { display: grid; grid-column: 1 / -1; grid-template-columns: repeat(7, minmax(0, 1fr)); gap: 0.5rem }

.slot {
  display: grid;
  grid-template: "needle name coin" "needle range coin" "needle state state" / auto 1fr auto;
  align-items: center;
  column-gap: 0.5rem;
  padding: 0.35rem 0.6rem;
  border: 1px solid var(--seam);
  border-radius: 10px;
  background: #f8f0dd;
  line-height: 1.2;
  white-space: nowrap;
  transition: background 0.3s, box-shadow 0.3s;
}
svg { grid-area: needle; width: 1.15rem; overflow: visible }
.name { grid-area: name; font-size: 0.8rem }
.range { grid-area: range; font: 700 1.25rem/1.1 var(--font-heading) }
.coin { grid-area: coin }
small { grid-area: state; color: var(--muted-foreground); font-size: 0.72rem }

.point { fill: #76858f }
.loop { fill: none; stroke: #76858f; stroke-width: 2 }
.yarn { fill: none; stroke: var(--thread); stroke-width: 2; stroke-linecap: round }
.knot { fill: var(--thread) }

.offered { border-color: var(--thread); background: white; box-shadow: 0 0 0 1.5px var(--thread) }
.offered small, .at-risk small { color: var(--thread); font-weight: 700 }
.at-risk { border: 1px dashed var(--thread); background: #f9e1d6 }
.threaded { border-color: #8fbfa9; background: #dfefe3 }
.threaded small { color: #14583f }

/* These two are half filled, for half the coins, which shows on a phone that has no room for words. */
.open { background: linear-gradient(135deg, #cfdded 50%, white 50%) }
.spliced { background: linear-gradient(135deg, #bfe0cb 50%, #f8f0dd 50%) }
.lost { background: none; color: var(--muted-foreground) }
.lost .range { text-decoration: line-through 1px }
.lost :is(svg, .coin) { opacity: 0.4; filter: grayscale(1) }

@media (max-width: 1040px) {
  ol { gap: 0.2rem }
  .slot { grid-template: "name" "range" "coin" "state"; justify-items: center; gap: 0.1rem; padding: 0.3rem 0 }
  svg { display: none }
  .coin { font-size: 0.7rem }
}

@media (max-width: 760px) {
  .name { font-size: 0.65rem }
  .range { font-size: 0.95rem }
  small { position: absolute; width: 1px; overflow: hidden; clip-path: inset(50%) }
}
