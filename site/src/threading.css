.shaft { fill: #93a3ae; stroke: #5f6e79; stroke-width: 0.8 }
.steel { fill: none; stroke: #93a3ae; stroke-width: 4; filter: drop-shadow(0 0 0.7px #22303c) }
.yarn { fill: none; stroke: #e04a36; stroke-linecap: round }
.twists { stroke: #8a2719; stroke-dasharray: 1.2 6 }
.knot ellipse { fill: #e04a36; stroke: #8a2719; stroke-width: 1.5 }

.reaching { transition: transform 0.6s ease-in-out }
.trembling { animation: tremble 0.13s infinite alternate }
@keyframes tremble { to { translate: 0 4px } }

.sparkle { stroke: var(--gold); stroke-width: 4; stroke-linecap: round; animation: burst 0.6s ease-out }
@keyframes burst { from { scale: 0.2; opacity: 0 } }
