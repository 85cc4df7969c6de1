// The dough as it looks from above, in millimeters from the middle of the mortar.
import ./dough { Dough }
import ./portion { Percent, Portion }

// Melts neighboring portions into one mass, which is rounder the more elastic they are, and shades
// it. The page draws this once, and every picture of the dough uses it.
pub view Filter(stretch: Percent) {
  <filter
    id="melt"
    filterUnits="userSpaceOnUse"
    x="-180"
    y="-180"
    width="360"
    height="360"
    color-interpolation-filters="sRGB"
  >
    <feGaussianBlur stdDeviation={8 + stretch / 9}/>
    <feColorMatrix values="1 0 0 0 0  0 1 0 0 0  0 0 1 0 0  0 0 0 30 -14" result="mass"/>
    <feGaussianBlur stdDeviation="9"/>
    <feOffset dx="-6" dy="-11" result="lit"/>
    <feFlood flood-color="#b07a2c" flood-opacity="0.8"/>
    <feComposite in2="lit" operator="out"/>
    <feComposite in2="mass" operator="atop"/>
  </filter>
}

pub view DoughPicture(dough: Dough) {
  live feel = dough.feel()

  <g filter="url(#melt)">
    for i, portion in dough.portions key i { <Mash portion={portion}/> }
  </g>

  // Elastic dough shines, and so does wet dough.
  <path
    class="shine"
    d="M -66 -14 Q -58 -56 -14 -66"
    opacity={F64(max(@feel.stretch - 50, 0) * (@feel.water + 80)) / 9000.0}
  />
  for i, portion in dough.portions key i { <Chunk portion={portion} index={i}/> }
}

// Cassava is white and plantain is yellow, until they're worked into each other.
view Mash(portion: Portion) {
  live unmixed = 1.0 - F64(portion.stretch) / 100.0
  live lightness = 83.0 + @unmixed * (if portion.ingredient == :cassava { 7.0 } else { -13.0 })

  <circle
    class="portion"
    r={15.0 + 0.14 * F64(100 - portion.lumps) + 0.04 * F64(portion.stretch)}
    fill="hsl(45 {62 + portion.water / 4}% {@lightness}%)"
    style.translate="{portion.place.x}px {portion.place.y}px"
  />
}

// What's left of the boiled chunk that a portion began as.
view Chunk(portion: Portion, index: Int) {
  <g
    class="chunk {portion.ingredient.name}"
    style.translate="{portion.place.x}px {portion.place.y}px"
    style.scale={(F64(portion.lumps) / 100.0).pow(0.7)}
  >
    <path class="side" d={outline(portion)} transform="translate(1 6) rotate({index * 67})"/>
    <path class="face" d={outline(portion)} transform="rotate({index * 67})"/>
    <path class="core" d="M -7 -2 L 7 2" transform="rotate({index * 67})"/>
  </g>
}

fn outline(portion: Portion) -> Str {
  match portion.ingredient {
    :cassava => "M -19 -11 L 3 -18 L 19 -8 L 16 13 L -12 16 Z"
    :plantain => "M -19 0 A 19 15 0 0 1 19 0 A 19 15 0 0 1 -19 0 Z"
  }
}
