// One portion of dough, and how a group of them feels to whatever hits it.
import ./point { Point }

pub type Percent = Int where 0 <= it <= 100

pub type Ingredient = cassava | plantain

pub data Portion {
  ingredient: Ingredient,
  place: Point,
  lumps: Percent = 100,
  water: Percent = 30,
  stretch: Percent = 0,
}

// With less water than this, dough is slow to become elastic.
pub const dry_below = 15

// A pestle's head is 92 mm across, and also catches the portions that overlap its edge.
pub const hit_radius = 62

pub fn Portion.is_hit(self, aim: Point) -> Bool {
  spec across = @place.x - aim.x
  spec along = @place.y - aim.y
  claim result == (across * across + along * along <= 62 * 62)

  @place.is_within(hit_radius, aim)
}

// What one blow makes of a portion. Its lumps have to break before it can begin to stretch.
pub fn Portion.pounded(self, aim: Point) -> Portion {
  crushed = if @ingredient == :cassava { 13 } else { 17 }
  worked = if @lumps > 50 { 0 } else if @water < dry_below { 1 } else { 4 }

  // Loose mash flies out from under the pestle, but elastic dough springs most of the way back.
  squeeze = 24.0 - 0.14 * F64(@stretch)
  Portion {
    ingredient: @ingredient,
    place: @place.pushed_from(aim, squeeze),
    lumps: max(@lumps - crushed, 0),
    water: max(@water - 6, 0),
    stretch: min(@stretch + worked, 100),
  }
}

// All that a sound knows of the dough. `wood` is the share of the pestle's head that meets the bare
// mortar, and the last three are averages over the portions.
pub data Feel { portions: Size, wood: Percent, lumps: Percent, water: Percent, stretch: Percent }

// It takes this many portions to cushion the whole head of a pestle.
const full_cover = 8

pub fn feel_of(portions: [Portion]) -> Feel {
  claim result.portions == portions.size
  claim (result.wood == 100) == portions.is_empty()
  claim if portions.is_empty() {
    result.lumps == 0 and result.water == 0 and result.stretch == 0
  }

  // Each portion cushions an eighth of the head.
  claim if portions.size >= 8 {
    result.wood == 0
  } else {
    is_rounded_share(100 - result.wood, 100 * portions.size, 8)
  }

  claim if not portions.is_empty() {
    is_rounded_share(result.lumps, portions.sum(it => it.lumps), portions.size)
      and is_rounded_share(result.water, portions.sum(it => it.water), portions.size)
      and is_rounded_share(result.stretch, portions.sum(it => it.stretch), portions.size)
  }

  count = max(portions.size, 1)
  Feel {
    portions: portions.size,
    wood: 100 - min(portions.size, full_cover) * 100 / full_cover,
    lumps: portions.sum(portion => portion.lumps) / count,
    water: portions.sum(portion => portion.water) / count,
    stretch: portions.sum(portion => portion.stretch) / count,
  }
}

// Whether `share` is one of that many equal parts of `total`, rounded down.
spec fn is_rounded_share(share: Int, total: Int, parts: Int) -> Bool {
  share * parts <= total < (share + 1) * parts
}
