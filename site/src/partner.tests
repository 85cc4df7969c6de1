fn steady(gap: Int) -> Forecast { Forecast { from: 0, gap, doubt: 0 } }

fn times(plan: [Cue]) -> List<Int> { plan.map(cue => cue.at) }

expect move_that_fits(:turn, 240) == Move.turn
expect move_that_fits(:turn, 239) == Move.quick_turn
expect move_that_fits(:splash, 189) == Move.quick_turn
expect move_that_fits(:turn, 149) is none

test "the turner takes the half of a gap, or its last third when a second pestle takes the middle" {
  expect turning_plan(steady(900), 4, false) == [Cue { at: 450, act: :reach(:turn) }]
  expect turning_plan(steady(900), 4, true)
    == [Cue { at: 300, act: :blow(:second), gap_end: 900 }, Cue { at: 600, act: :reach(:turn) }]
}

test "every fourth gap has a fill" {
  expect times(turning_plan(steady(800), 3, false)) == [400, 600]
  expect times(turning_plan(steady(800), 7, false)) == [200, 400, 600]
}

test "the pounder lands halfway between turns, and keeps the beat three more times" {
  expect times(pounding_plan(0, :turn, steady(800), false)) == [400, 1200, 2000, 2800]
  expect times(pounding_plan(0, :turn, steady(800), true))[..4] == [400, 600, 1200, 1400]
  expect times(pounding_plan(0, :turn, none, false)) == [350, 1050, 1750, 2450]
}

test "the pounder leaves out a blow that would be in the way of the next turn" {
  expect pounding_plan(0, :turn, steady(420), false)[0].at == 320
  expect pounding_plan(0, :turn, steady(419), false)[0].at > 419
  expect pounding_plan(0, :quick_turn, steady(419), false)[0].at == 230
  expect pounding_plan(0, :turn, Forecast { from: 0, gap: 600, doubt: 200 }, false)[0].at > 600
}

test "the plans allow as long as a pestle really takes to fall and to rise" {
  var bowl = mortar.Mortar()
  expect bowl.first.fall_ms(:measured) == fall_ms
  bowl.swing(:first, point.middle, :instant)
  for now in 0..=lift_ms by mortar.tick_ms { _ = bowl.tick(now) }
  expect bowl.is_open()
}

test "a partner aims where the dough is" {
  var dough = Dough()
  for _ in 0..4 { _ = dough.strike(Point { x: -30, y: -30 }) }
  expect aim(dough, :first) == Point { x: -40, y: 36 }
}
