path { stroke-linecap: round; stroke-linejoin: round }
.coat { fill: #35607a }
.sleeve { stroke: #284b61; stroke-width: 62; stroke-linecap: butt }
.cuff { stroke: #f6efdf; stroke-width: 66; stroke-linecap: butt }
.tape { fill: none; stroke: #f0c552; stroke-width: 13 }
.inches { fill: none; stroke: #6b4f12; stroke-width: 6; stroke-dasharray: 1 6; stroke-linecap: butt }

.skin { fill: #f0bd96; stroke: #c4855c; stroke-width: 1.5 }
.fingers { fill: none; stroke: #f0bd96; stroke-width: 16 }
.finger-edges { fill: none; stroke: #c4855c; stroke-width: 19 }
.cheek { fill: #e8957a; opacity: 0.6 }
.nose { fill: #e79d7c; stroke: #c4785c; stroke-width: 1.5 }
.mouth { fill: #6e2a24; stroke: #6e2a24; stroke-width: 2 }
.tongue { fill: #e2716d }
.lid { fill: none; stroke: var(--ink); stroke-width: 3 }
.spectacles { fill: none; stroke: #8a6420; stroke-width: 2.5 }

.hair { fill: #faf6ec; stroke: #cfc6b2; stroke-width: 1.5 }
.curls { fill: none; stroke: #ddd5c3; stroke-width: 2 }
.brows { fill: none; stroke: #fffdf7; stroke-width: 9; transition: d 0.25s }

.cap { fill: #c4432f }
.brim { fill: none; stroke: #a53222; stroke-width: 19 }
.ribs { fill: none; stroke: #8a2719; stroke-width: 15; stroke-dasharray: 1.5 6; stroke-linecap: butt }

.head { transform-origin: 250px 190px }
.laughing { animation: laugh 0.35s 4 }
@keyframes laugh { 50% { translate: 0 -5px; rotate: -1.5deg } }
