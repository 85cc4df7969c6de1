// The first beat is at 1000.
fn after(gaps: [Int]) -> Rhythm {
  var rhythm = Rhythm(), now = 1000
  rhythm.hear(now)
  for gap in gaps {
    now += gap
    rhythm.hear(now)
  }

  rhythm
}

test "it takes three beats to make a forecast" {
  expect Rhythm().forecast() is none
  expect after([600]).forecast() is none and after([600]).beats_a_minute() is none
  expect after([600, 600]).forecast() == Forecast { from: 2200, gap: 600, doubt: 0 }
  expect after([600, 600]).beats_a_minute() == 100
}

test "a steady pulse is predicted exactly" (gap: Gap) {
  count = each(2, 3, 9, 40)
  forecast = after(List.filled(count, Int(gap))).forecast()
  expect forecast == Forecast { from: 1000 + count * gap, gap, doubt: 0 }
}

test "an uneven cycle is predicted once it has been played twice" {
  patterns: List<List<Int>> = [[800, 400], [900, 300, 300], [600, 600, 300, 900]]
  pattern = patterns[each(0..3)]
  count = 2 * pattern.size + each(0..12)
  forecast = after(List.filled_by(count, i => pattern[i % pattern.size])).forecast()
  expect forecast?.gap == pattern[count % pattern.size] and forecast?.doubt == 0
}

test "a cycle is learned even if just one of its gaps is a little short" {
  expect after([450, 450, 450, 300, 450, 450, 450, 300, 450, 450, 450]).forecast()?.gap == 300
  expect after([600, 600, 480, 600, 600, 480, 600, 600]).forecast()?.gap == 480
}

// Gaps are whole ticks, and a cycle's differ from one another by anything from a tick up.
type Ticks = Int where 1 <= it <= 500
type Cycle = List<Ticks> where 1 <= it.size <= 4

fn is_learned(cycle: [Int]) -> Bool {
  var rhythm = after(cycle + cycle)
  for i in 0..20 {
    gap = cycle[i % cycle.size]
    forecast = rhythm.forecast() else return false
    if forecast.gap != gap or forecast.doubt != 0 { return false }
    rhythm.hear(forecast.from + gap)
  }

  true
}

test "any cycle of up to four gaps is predicted exactly once it has been played twice" (
  cycle: Cycle,
) {
  expect is_learned(cycle.map(ticks => 5 * ticks))
}

test "so is every shape of cycle, however near alike its gaps are" {
  (size, step) = (each(2..=4), each(5, 40, 150))
  for shape in 0..size.pow(size) {
    expect is_learned(List.filled_by(size, i => 450 + step * (shape / size.pow(i) % size)))
  }
}

type Wobble = Int where -15 <= it <= 15

test "no cycle is found in a wobble that would keep Ama from following a new tempo" (
  wobbles: [Wobble; 16],
) {
  (from, to) = each((800, 500), (500, 800))
  gaps = List.filled_by(16, i => (if i < 10 { from } else { to }) + wobbles[i])
  for count in 12..=16 {
    expect after(gaps[..count]).forecast() is some(it) and (it.gap - to).abs() <= 15
  }
}

test "a skipped beat changes nothing, and an early one adds doubt" {
  expect after([600, 600, 600, 600, 1200]).forecast() == Forecast { from: 4600, gap: 600, doubt: 0 }
  expect after([600, 600, 600, 600, 400]).forecast() == Forecast { from: 3800, gap: 600, doubt: 50 }
}

test "a new tempo is followed after two beats" {
  expect after([800, 800, 800, 800, 500, 500]).forecast()?.gap == 500
}

test "a long silence ends the rhythm" {
  expect after([600, 600, 2500]).forecast() is not none
  expect after([600, 600, 2501]).forecast() is none
  expect after([600, 600, 2501, 400, 400]).forecast()?.gap == 400
}

test "a time is near a beat if it's within a sixth of a gap of the next" {
  expect after([]).beat_near(1700) is none and after([0, 0]).beat_near(1100) is none
  expect [1600, 2099, 2100, 2300, 2301].map(now => after([600]).beat_near(now))
    == [none, none, 2200, 2200, none]
  expect after([900, 300, 900, 300]).beat_near(3700) is none
}

test "only a steady beat goes on through a rest" {
  expect after([600, 600]).beat_near(3450) == 3400
  expect after([600]).beat_near(2800) is none and after([900, 300]).beat_near(2800) is none
}

expect [1, 2, 3, 4].map(count => after([500, 700]).start_of_last(count)) == [2200, 1500, 1000, none]

test "the predicted gap is always one that she has played" (gaps: List<Gap>) {
  played = gaps.map(gap => Int(gap))
  forecast = after(played).forecast()
  expect (forecast is none) == (gaps.size < 2)
  if forecast is some(it) { expect played.has(it.gap) }
}
