// Ticks from `from` until `to`, and returns when each blow landed.
fn Mortar.landings(edit self, from: Int, to: Int) -> List<Int> {
  var times = List<Int>()
  for now in from + tick_ms..=to by tick_ms {
    if @tick(now) is not none { times.push(now) }
  }

  times
}

test "a measured swing lands when it says that it will, and an instant one in the next tick" {
  var mortar = Mortar()
  expect mortar.first.fall_ms(:measured) == 120
  mortar.swing(:first, point.middle, :measured)
  expect mortar.landings(0, 500) == [120]
  mortar.swing(:first, point.middle, :instant)
  expect mortar.landings(500, 1000) == [505]
}

test "a falling pestle is caught above the hand, and lands once the hand has gone" {
  var mortar = Mortar()
  mortar.swing(:first, point.middle, :measured)
  expect mortar.landings(0, 50) == []
  expect mortar.reach(:turn, 50) and mortar.is_holding(:first)
  expect mortar.landings(50, 1000) == [365]
}

test "a hand can't go in until the pestle has been lifted clear" {
  var mortar = Mortar()
  mortar.swing(each(Which.first, Which.second), point.middle, :instant)
  expect mortar.landings(0, 100) == [5]
  expect not mortar.reach(:splash, 100)
  _ = mortar.tick(105)
  expect mortar.reach(:splash, 105)
}

test "a hand that lingers holds a pestle for longer, and one that's snatched lets it go sooner" {
  var slow = Mortar()
  _ = slow.reach(:turn, 0)
  slow.swing(:first, point.middle, :instant)
  var quick = copy slow
  slow.linger(190)
  expect slow.landings(190, 1000) == [250]
  quick.snatch(10)
  expect quick.landings(10, 1000) == [70]
}

test "two pestles that fall together land one after the other" {
  var mortar = Mortar()
  mortar.swing(:first, point.middle, :measured)
  mortar.swing(:second, point.middle, :measured)
  expect mortar.landings(0, 500) == [120, 125]
}
