.scene { display: block; width: 100%; height: 100%; min-height: 0; cursor: pointer; touch-action: manipulation; user-select: none; -webkit-user-select: none }

/* A finger that plays mustn't scroll too, since the browser would then take it away. */
.playable { touch-action: none }

.shadow { fill: #2a0f08; opacity: 0.3 }
.body { fill: #7d5230 }
.carving { fill: none; stroke: #3f2010; stroke-width: 4; stroke-linecap: round }
.dotted { stroke: #cf9a5e; stroke-width: 5; stroke-dasharray: 0 13 }
.rim { fill: #cf9a5e }
.inner-wall { fill: #6f4424 }
.floor { fill: #9c6a3b }
.calabash { fill: #e0b45c }
.water { fill: #6db4dc; stroke: #f3d58e; stroke-width: 3 }

.ripple { fill: none; stroke: var(--cream); stroke-width: 2 }
.drop { fill: #b5e2ff }

text {
  fill: var(--cream);
  stroke: #3a1408;
  stroke-width: 5;
  stroke-linejoin: round;
  paint-order: stroke;
  font: italic 700 22px var(--font-heading);
  text-anchor: middle;
}

.loud { font-size: 30px }

.newcomer { animation: arrive 300ms ease-out }
@keyframes arrive { from { opacity: 0 } }

@media (prefers-reduced-motion: reduce) {
  .ripple, .drop { display: none }
}
