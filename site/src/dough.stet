// The dough in the mortar, and the three things that can be done to it.
import ./point { Point, middle }
import ./portion { Feel, Percent, Portion, feel_of }

pub const portion_count = 24

// Other files can't write `portions`, so nothing can add a portion or take one away.
pub type Dough { pub readonly portions: List<Portion> }
  claim @portions.size == 24

// Seeds that are this angle apart fill a circle evenly, as they do in a sunflower.
const golden_angle = 2.39996

// Boiled chunks, of which two in three are cassava.
pub fn Dough.new() -> Dough {
  Dough {
    portions: List.filled_by(portion_count, i => Portion {
      ingredient: if i % 3 == 1 { :plantain } else { :cassava },
      place: point.polar(26.5 * (F64(i) + 0.5).sqrt(), F64(i) * golden_angle),
    }),
  }
}

// Pounds the portions under `aim`, and returns what they felt like as the pestle met them.
pub fn Dough.strike(edit self, aim: Point) -> Feel {
  claim result == feel_of((old @portions).filter(portion => portion.is_hit(aim)))
  claim every i, before in old @portions {
    if not before.is_hit(aim) { @portions[i] == before }
  }

  // No blow undoes any work, or turns one ingredient into the other.
  claim every i, before in old @portions {
    @portions[i].lumps <= before.lumps
      and @portions[i].stretch >= before.stretch
      and @portions[i].ingredient == before.ingredient
  }

  // Each portion that's hit is the better for it, until it's finished.
  claim every i, before in old @portions {
    if before.is_hit(aim) and (before.lumps > 0 or before.stretch < 100) {
      @portions[i].lumps < before.lumps or @portions[i].stretch > before.stretch
    }
  }

  feel = feel_of(@portions.filter(portion => portion.is_hit(aim)))
  @portions = @portions.map(it => if it.is_hit(aim) { it.pounded(aim) } else { it })
  feel
}

// Sweeps the dough round, and folds that many portions from its edge into the middle.
pub fn Dough.turn(edit self, folded: Size) {
  // A turn only moves portions.
  claim every i, before in old @portions {
    @portions[i] == Portion { ..before, place: @portions[i].place }
  }

  // The more elastic the dough is, the tighter the ball that it makes.
  spacing = 50.0 - 0.17 * F64(@feel().stretch)
  places = turned(@portions.map(portion => portion.place), folded, spacing)
  @portions = List.filled_by(portion_count, i => Portion { ..@portions[i], place: places[i] })
}

fn turned(before: [Point], folded: Size, spacing: F64) -> List<Point> {
  var places = before.map(place => place.swept(0.1 * F64(folded), 0.86))
  outermost = List.filled_by(places.size, i => i).sorted_by(i => -places[i].distance(middle))
  for rank, i in outermost {
    if rank < folded { places[i] = point.polar(24.0, F64(rank) * golden_angle) }
  }

  for _ in 0..4 { make_room(edit places, spacing) }
  places
}

// Nudges apart each pair of places that are closer than `spacing`.
fn make_room(edit places: List<Point>, spacing: F64) {
  for i in 0..places.size {
    for j in 0..i {
      overlap = spacing - places[i].distance(places[j])
      if overlap <= 0.0 { continue }
      places[i] = places[i].pushed_from(places[j], overlap / 2.0)
      places[j] = places[j].pushed_from(places[i], overlap / 2.0)
    }
  }
}

pub fn Dough.splash(edit self) {
  // A splash wets every portion that isn't soaked, and does nothing else.
  claim every i, before in old @portions {
    @portions[i] == Portion { ..before, water: @portions[i].water }
      and @portions[i].water >= min(before.water + 1, 100)
  }

  @portions = @portions.map(portion => Portion { ..portion, water: min(portion.water + 35, 100) })
}

// How the whole of the dough feels, as it does to a hand.
pub fn Dough.feel(self) -> Feel { feel_of(@portions) }

pub fn Dough.is_dry(self) -> Bool { @feel().water < portion.dry_below + 5 }

// Half of the work is breaking the lumps, and the rest is making the dough nine tenths elastic.
pub fn Dough.readiness(self) -> Percent {
  feel = @feel()
  (100 - feel.lumps + min(feel.stretch, 90) * 100 / 90) / 2
}
