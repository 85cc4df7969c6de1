type Step = strike(x: i8, y: i8) | turn | quick_turn | splash

fn Dough.apply(edit self, step: Step) {
  match step {
    :strike(x, y) => _ = @strike(point.inside(F64(x), F64(y)))
    :turn => @turn(6)
    :quick_turn => @turn(3)
    :splash => @splash()
  }
}

test "sixteen portions of cassava and eight of plantain stay in the mortar" (steps: List<Step>) {
  var dough = Dough()
  for step in steps { dough.apply(step) }
  expect dough.portions.count(it => it.ingredient == :cassava) == 16
  expect dough.portions.count(it => it.ingredient == :plantain) == 8
  expect dough.portions.all(it => it.place.is_within(point.reach_radius, middle))
}

test "a strike feels the portions under it, and no others" {
  far = Portion { ingredient: :cassava, place: Point { x: 63 }, water: 100, stretch: 100 }
  var portions = List.filled(portion_count, far)
  portions[3] = Portion { ingredient: :cassava, place: Point { x: 62 }, lumps: 80, water: 10 }
  portions[9] = Portion { ingredient: :plantain, place: Point { y: -20 }, lumps: 20, stretch: 50 }
  var dough = Dough { portions }
  expect dough.strike(middle) == Feel { portions: 2, wood: 75, lumps: 50, water: 20, stretch: 25 }
  expect (dough.portions[3].lumps, dough.portions[3].stretch) == (67, 0)
  expect (dough.portions[9].lumps, dough.portions[9].stretch) == (3, 54)
}

test "pounding in one place bares the wood, and a turn covers it again" {
  var dough = Dough()
  for _ in 0..3 { _ = dough.strike(middle) }
  expect dough.strike(middle) == Feel { portions: 0, wood: 100, lumps: 0, water: 0, stretch: 0 }
  dough.turn(6)
  expect dough.strike(middle).portions >= 5
}

fn blows_until_ready(uses_water: Bool) -> Int {
  var dough = Dough(), blows = 0
  while dough.readiness() < 100 and blows < 1000 {
    _ = dough.strike(middle)
    blows += 1
    if uses_water and dough.is_dry() { dough.splash() } else { dough.turn(6) }
  }

  blows
}

test "fufu takes a minute or so of blows, and much longer without water" {
  expect 60 <= blows_until_ready(true) <= 110
  expect 2 * blows_until_ready(true) <= blows_until_ready(false) < 1000
}
