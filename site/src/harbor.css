.sun { fill: #fff0b8; stroke: #fff0b866; stroke-width: 18; transition: cx 1.5s, cy 1.5s }
.clouds { stroke: white; stroke-width: 20; stroke-linecap: round; opacity: 0.7 }
.waves { stroke: #ffffff70; stroke-width: 1.5; stroke-linecap: round }

.ship { animation: rock 2.6s ease-in-out infinite alternate }
@keyframes rock {
  from { rotate: -4deg }
  to { rotate: 4deg }
}
