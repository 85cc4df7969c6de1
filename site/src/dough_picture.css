.portion, .chunk { transition: translate 150ms ease-out, scale 150ms ease-out }

.chunk path { stroke-width: 6; stroke-linejoin: round; stroke-linecap: round }
.cassava .side { fill: #c9b48c; stroke: #c9b48c }
.cassava .face { fill: #fdf7e6; stroke: #fdf7e6 }
.plantain .side { fill: #c48a22; stroke: #c48a22 }
.plantain .face { fill: #f7cf5c; stroke: #f7cf5c }
.chunk .core { stroke: #a87a2c; stroke-width: 2; opacity: 0.35 }
.plantain .core { stroke-width: 3; stroke-dasharray: 0 7 }

.shine { fill: none; stroke: white; stroke-width: 9; stroke-linecap: round }
