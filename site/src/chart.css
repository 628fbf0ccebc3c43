.chart { display: flex; flex-direction: column }
header { display: flex; justify-content: space-between; gap: 1rem; min-height: 4.2rem }
#count { color: var(--muted-foreground) }
#count b { color: var(--thread) }

.chances { display: grid; flex: 0 0 7rem; align-content: start; text-align: end; white-space: nowrap }
.chances span { color: var(--muted-foreground); line-height: 1.4rem }
#chance { font: 700 2.3rem/1 var(--font-heading); color: var(--through) }
#chance.hopeless { color: var(--muted-foreground) }
#next-chance { color: var(--ink); font-weight: 700; font-size: 1.15rem }

.short { --tone: var(--short) }
.through { --tone: var(--through) }
.long { --tone: var(--long) }

.plot { position: relative; flex: 1; min-height: 6.5rem; margin: 0.5rem 0.3rem 0 2.1rem }
.plot svg { position: absolute; inset: 0; width: 100%; height: 100%; overflow: visible }
.gridline {
  position: absolute;
  inset-inline: 0;
  border-top: 1px dashed var(--seam);
  color: var(--muted-foreground);
  font-size: 0.75rem;
  line-height: 0;
  text-indent: -2.1rem;
}
.gridline.half { top: 50% }
.column { fill: transparent }
g { outline: none }
g:hover .column { fill: #0000000d }
g:focus-visible .column { stroke: var(--ink); stroke-width: 2; vector-effect: non-scaling-stroke }
.bar { fill: var(--tone); transition: y 0.3s, height 0.3s }
.preview {
  fill: #22303c1a;
  stroke: var(--ink);
  stroke-width: 2;
  stroke-dasharray: 5 3;
  vector-effect: non-scaling-stroke;
  pointer-events: none;
}

/* The total that was rolled hangs down as a thread, and stops above the eye's numbers. */
.rolled, .start {
  position: absolute;
  z-index: 1;
  inset-block: 0 calc(-0.25rem - 7px);
  width: 3px;
  border-radius: 2px;
  background: var(--thread);
  box-shadow: 0 0 0 1px var(--paper);
  translate: -50%;
  animation: drop 0.35s ease-in;
}
.rolled b, .start b {
  position: absolute;
  width: 1.9rem;
  border-radius: 50%;
  background: var(--thread);
  color: white;
  line-height: 1.9rem;
  text-align: center;
  translate: calc(1.5px - 50%) -40%;
}

/* A splice's first total stays on the chart, lower and paler than the roll that follows it. */
.start { top: 45%; z-index: 0; background: var(--short); animation: none }
.start b { width: 1.4rem; background: var(--ink); font-size: 0.8rem; line-height: 1.4rem }
@keyframes drop { from { bottom: 100% } }

.axis { position: relative; height: 3rem; margin: 0.25rem 0.3rem 0 2.1rem }
.axis > * { position: absolute }
.shaft {
  inset: 8px -0.3rem auto -1rem;
  height: 12px;
  border-radius: 6px;
  background: linear-gradient(#dfe6ea, #8d9ba5 55%, #5f6e79);
  clip-path: polygon(0 0, 75% 0, 100% 50%, 75% 100%, 0 100%);
}
.eye {
  display: flex;
  top: 6px;
  height: 16px;
  border-radius: 8px;
  background: #cdeadd;
  box-shadow: inset 0 2px 3px #0004, 0 0 0 4px #a9b5bd, 0 1px 0 5px #66757f;
}
.eye span { flex: 1; container-type: inline-size; color: #14583f; font: 700 0.68rem/17px var(--font-sans); text-align: center }
@container (max-width: 14px) {
  .eye b { display: none }
}
.tick { top: 1.85rem; translate: -50%; color: var(--muted-foreground); font-size: 0.75rem }

.legend { display: flex; flex-wrap: wrap; justify-content: center; gap: 0 1.4rem; font-size: 0.85rem }
.legend.unused { visibility: hidden }
.legend li::before {
  content: "";
  display: inline-block;
  width: 0.7em;
  height: 0.7em;
  margin-inline-end: 0.4em;
  border-radius: 2px;
  background: var(--tone);
}

@media (max-width: 760px) {
  header { gap: 0.3rem; min-height: 3.9rem }
  .chances { flex-basis: 6rem }
  #count { font-size: 0.85rem }
  #chance { font-size: 1.7rem }
  .legend { column-gap: 0.6rem; font-size: 0.72rem }
}

/* On a phone the bench can be long, so the chart stays in sight above it if there's room. */
@media (max-width: 760px) and (min-height: 640px) {
  .chart { position: sticky; z-index: 2; top: 0 }
}
