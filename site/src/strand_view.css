.strand { --die: #dcbf8a; --die-ink: #3d2c12; display: flex; align-items: center; gap: 4px; max-width: 100% }
.strand.picked { --die: #d2412f; --die-ink: white }
.strand button { padding: 0; background: none; user-select: none; outline-color: white }

.die { position: relative; flex: none; width: 2.75rem; transition: scale 0.15s }
.die:hover { scale: 1.08 }

/* The tick shows that a strand is picked without relying on its color. */
.picked .die::after {
  content: "✓";
  position: absolute;
  inset: -4px auto auto -5px;
  width: 1rem;
  border-radius: 50%;
  background: white;
  color: var(--thread);
  font: 700 0.7rem/1rem var(--font-sans);
  text-align: center;
}

/* Each side is 1em of rope. */
.rope { position: relative; display: flex; align-items: center; height: 2.75rem; font-size: min(15px, 5vw - 6px) }
.lays { max-width: none; height: 1.6em; overflow: visible; filter: drop-shadow(0 2px 1px #0006) }
.lay { fill: var(--die); stroke: color-mix(in srgb, var(--die), black 45%); stroke-width: 0.8 }
.lay:nth-child(even) { fill: color-mix(in srgb, var(--die), black 10%) }
