.star { fill: #fbf0d9; opacity: 0.7 }
.glow { fill: #ffd48a; opacity: 0.16 }
.sun { fill: #ffd48a }
.hills { fill: #8a4150 }
.plantain { fill: #34213a }
.wall { fill: #a8532f }
.coping { fill: #6d3020 }
.frieze { fill: #e8a468; opacity: 0.55 }
.ground { fill: #bd7443 }
.swept { fill: #d18c52 }
.shadow { fill: #2a0f08; opacity: 0.3 }

.iron { fill: #2e1c19 }
.embers { fill: #ffab3d }
.pot { fill: #473434 }
.steam { fill: none; stroke: #fbf0d9; stroke-width: 5; stroke-linecap: round; opacity: 0.25 }

.cassava, .green { fill: none; stroke-width: 14; stroke-linecap: round }
.cassava { stroke: #5a3320 }
.green { stroke: #8fa83e; stroke-width: 11 }
.basket { fill: #dcae66 }
.weave { stroke: #96642b; stroke-width: 5; stroke-dasharray: 7 5 }

@media (prefers-reduced-motion: no-preference) {
  .steam { animation: rise 3.2s ease-in-out infinite }
}

@keyframes rise {
  0% { opacity: 0; translate: 0 8px }
  40% { opacity: 0.3 }
  100% { opacity: 0; translate: 0 -16px }
}
