path { stroke-linecap: round; stroke-linejoin: round }

.far { --skin: #4b2515 }
.face, .fist, .palm { fill: var(--skin, #66321b) }
.arm, .leg, .foot, .neck { fill: none; stroke: var(--skin, #66321b) }
.arm { stroke-width: 18 }
.leg { stroke-width: 21 }
.foot { stroke-width: 13 }
.neck { stroke: #4b2515; stroke-width: 18 }
.feature { fill: none; stroke: #1d0c06; stroke-width: 2.2 }
.hair { fill: #1d110c }
.earring { fill: none; stroke: #ffd876; stroke-width: 2.2 }

.torso { stroke: currentColor; stroke-width: 56 }
.sleeve { stroke: color-mix(in srgb, currentColor 84%, #3a1408); stroke-width: 27 }
.shorts { fill: none; stroke: #2c3358; stroke-width: 38 }
.cloth { fill: currentColor }
.wrap-knot { fill: color-mix(in srgb, currentColor 84%, #3a1408) }
.print-line { fill: none; stroke: #3a1408; stroke-width: 3; opacity: 0.55 }
.print-shape { fill: #7d1f1a; opacity: 0.85 }
.print-dot { fill: #fff6e4 }

.pole { fill: #e2b579 }
.pole-shade { fill: #b98549 }
.fibers { fill: #c99a5c }
.morsel { fill: var(--cream) }
.stool { fill: #40200f }
.shadow { fill: #2a0f08; opacity: 0.3 }

.name-tag rect { fill: #1d110c }
.name-tag text { fill: currentColor; font-size: 14px; font-weight: 700; text-anchor: middle }
