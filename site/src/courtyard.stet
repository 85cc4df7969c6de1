// The courtyard at dusk. It reaches well beyond the people, so that it fills a window of any shape.

const stars = [
  (60, 40), (190, 34), (250, 70), (530, 30), (690, 52), (800, 36), (880, 84), (-40, 70),
]

pub view Courtyard() {
  <defs>
    <linearGradient id="sky" gradientUnits="userSpaceOnUse" x2="0" y1="-60" y2="290">
      <stop offset="0" stop-color="#2c2450"/>
      <stop offset="0.5" stop-color="#8c3f5c"/>
      <stop offset="1" stop-color="#f29a52"/>
    </linearGradient>
    <pattern id="frieze" y="292" width="44" height="20" patternUnits="userSpaceOnUse">
      <path class="frieze" d="M 0 10 L 11 2 L 22 10 L 11 18 Z M 30 10 l 3 -3 l 3 3 l -3 3 Z"/>
    </pattern>
  </defs>
  <rect x="-900" y="-900" width="2700" height="1200" fill="url(#sky)"/>
  for (x, y) in stars key x {
    <circle class="star" cx={x} cy={y} r="1.5"/>
  }
  <circle class="glow" cx="715" cy="226" r="96"/>
  <circle class="sun" cx="715" cy="226" r="58"/>
  <path
    class="hills"
    d="M -900 240 Q -400 190 -60 250 T 340 246 T 640 258 T 1000 236 T 1800 240 V 300 H -900 Z"
  />
  <Plantain x={105} y={300} size={1.15}/>
  <Plantain x={-70} y={300} size={0.8}/>
  <Plantain x={868} y={300} size={0.95}/>
  <rect class="wall" x="-900" y="278" width="2700" height="100"/>
  <rect class="coping" x="-900" y="274" width="2700" height="9"/>
  <rect x="-900" y="292" width="2700" height="20" fill="url(#frieze)"/>
  <rect class="ground" x="-900" y="372" width="2700" height="400"/>
  <ellipse class="swept" cx="470" cy="446" rx="320" ry="52"/>
  <SoupPot/>
  <Basket/>
}

view Plantain(x: Int, y: Int, size: F64) {
  <g class="plantain" transform="translate({x} {y}) scale({size})">
    <path d="M -10 0 L -4 -110 H 5 L 11 0 Z"/>
    for (angle, flip) in [(-72, 1), (-34, 1), (8, 1), (-58, -1), (-18, -1), (22, -1)] key angle {
      <path
        transform="translate(0 -104) scale({flip} 1) rotate({angle})"
        d="M 0 0 Q 30 -40 72 -32 l -3 13 l 10 -11 Q 112 -20 128 12 Q 106 6 88 8 l -2 -12 l -6 12 Q 36 12 0 0"
      />
    }
  </g>
}

// The light soup waits on a coal pot.
view SoupPot() {
  <g transform="translate(150 424)">
    <ellipse class="shadow" rx="48" ry="8"/>
    for x in [-14, 2, 17] {
      <path
        class="steam"
        d="M {x} -92 q -9 -12 0 -24 t 0 -24"
        style.animation-delay="{x * 90 - 2000}ms"
      />
    }
    <path class="iron" d="M -26 0 L -18 -20 L -34 -38 H 34 L 18 -20 L 26 0 Z"/>
    <path class="embers" d="M -10 -3 L -7 -15 H 7 L 10 -3 Z M -28 -38 q 28 -14 56 0 Z"/>
    <path class="pot" d="M -30 -80 Q -52 -42 0 -41 Q 52 -42 30 -80 L 36 -87 H -36 Z"/>
  </g>
}

// Tomorrow's cassava and plantain.
view Basket() {
  <g transform="translate(820 432)">
    <ellipse class="shadow" rx="50" ry="8"/>
    <path class="cassava" d="M -30 -28 L -8 -60 M -12 -28 L -38 -52"/>
    <path class="green" d="M 2 -30 Q 22 -38 22 -62 M 14 -28 Q 36 -32 42 -54"/>
    <path class="basket" d="M -46 -34 H 46 Q 42 -4 28 0 H -28 Q -42 -4 -46 -34"/>
    <path class="weave" d="M -41 -24 H 41 M -36 -12 H 36"/>
  </g>
}
