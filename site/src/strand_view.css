.strand { --die: #dcbf8a; --die-ink: #3d2c12; display: flex; align-items: center; gap: 4px; max-width: 100% }
.strand.picked { --die: #d2412f; --die-ink: white }
.strand button { padding: 0; background: none; user-select: none; outline-color: white }

.die { position: relative; flex: none; width: 2.75rem; transition: scale 0.15s }
.die:hover { scale: 1.08 }

/* The tick shows that a strand is picked without relying on its color. */
.picked .die::after {
  content: "✓";
  position: absolute;
  inset: -4px auto auto -5px;
  width: 1rem;
  border-radius: 50%;
  background: white;
  color: var(--thread);
  font: 700 0.7rem/1rem var(--font-sans);
  text-align: center;
}

/* Each side is 1em of rope. */
.rope {
  position: relative;
  display: flex;
  align-items: center;
  height: 2.75rem;
  font-size: min(15px, 5vw - 6px);
  cursor: crosshair;
  touch-action: pan-y;
}
.lays {
  max-width: none;
  height: 1.6em;
  overflow: visible;
  filter: drop-shadow(0 2px 1px #0006);
  transform-origin: left;
  animation: settle 0.35s ease-out;
}
.lay { fill: var(--die); stroke: color-mix(in srgb, var(--die), black 45%); stroke-width: 0.8 }
.lay:nth-child(even) { fill: color-mix(in srgb, var(--die), black 10%) }

.rope > * { pointer-events: none }
.held .rope { border-radius: 8px; outline: 2px dashed var(--gold); outline-offset: 2px }

.cut { position: absolute; inset: 3px -5px 3px auto; border-left: 2px solid white }
.cut.offcut { background: #26404ebb }
.cut span {
  position: absolute;
  z-index: 1;
  inset: auto auto 100% 0;
  translate: -50%;
  padding: 0.1rem 0.5rem;
  border-radius: 6px;
  background: white;
  box-shadow: 0 1px 4px #0006;
  color: var(--ink);
  font: 700 0.85rem/1.3 var(--font-sans);
  white-space: nowrap;
}

@keyframes settle {
  from { rotate: 3deg; scale: 0.92 1.3 }
  60% { rotate: -1deg }
}
