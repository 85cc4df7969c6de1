// Plays a tune such as "S0 J600 K800", in which each key has its time. S is Space, for a turn, J is
// a quick turn and K is a splash. Returns the gap that's expected after each move: "-" for a fill,
// and "?" for none.
fn gaps_after(tune: Str) -> Text {
  var ear = Ear(), gaps = List<Text>()
  for word in tune.words() {
    move: Move = match word[0] {
      'S' => :turn
      'J' => :quick_turn
      else => :splash
    }

    rhythm = ear.hear(move, word[1..].to_int() else panic("no time in {word}"))
    gaps.push(rhythm.map(it => it.forecast().map(forecast => "{forecast.gap}") else "?") else "-")
  }

  gaps.join(" ")
}

test "a move between turns is a fill, even before there's a forecast" {
  expect gaps_after("S0 J400 S800 K1200 J1400 S1600 J2000 S2400") == "? - ? - - 800 - 800"
}

test "a move on the beat is that beat, even if it's a little off, or comes after a rest" {
  expect gaps_after("S0 S800 K1600 S2400 J3100 S4000 K4900") == "? ? 800 800 800 800 800"
  expect gaps_after("S0 S800 S1600 K3200 S4000") == "? ? 800 800 800"
}

test "a fill may follow a move that stood in for a turn" {
  expect gaps_after("S0 S800 S1600 J2400 J2600 J3000 S3200") == "? ? 800 800 - - 800"
}

test "a new tempo is followed, even with a fill in every gap where the old beat was" {
  expect gaps_after("S0 S800 S1600 J2350 S2600 J3350 S3600 J4350 S4600")
    == "? ? 800 800 800 800 1000 - 1000"
}

test "a substitute's own time counts once it's sure, so the tempo can drift" {
  expect gaps_after("S0 S800 S1600 K2360 S3120 K3880 S4640") == "? ? 800 800 760 760 760"
}

test "quick turns alone can change the tempo, and take over from turns" {
  expect gaps_after("J0 J800 J1600 J2000 J2400") == "? ? 800 800 400"
  expect gaps_after("S0 S800 S1600 J2000 J2400 J2800 J3200 J3600 J4000 J4400 J4800")
    == "? ? 800 - 800 - 800 - 800 800 400"
}

test "an uneven cycle is learned through its fills, and a splash can stand in for part of it" {
  expect gaps_after("S0 J600 S900 S1200 J1800 S2100 S2400 J3000 K3300 S3600")
    == "? - ? 300 - 900 900 - 300 900"
}

// A proof says nothing of a run that panics.
test "each promise's run comes to its end" {
  var ear = Ear()
  for now in [0, 800] { _ = ear.hear(:turn, now) }
  fills = [Fill { move: :quick_turn, at: 2000 }, Fill { move: :splash, at: 2350 }]
  expect forgets_fills(ear, 1600, fills, 2800) and keeps_beat_through_fills(ear, 1600, fills, 2400)

  // A turn that's any later leaves the splash standing as the beat.
  expect not forgets_fills(ear, 1600, fills, 2801)
  expect follows_steady_turns(800, List.filled_by(60, i => Press {
    move: Move.all[i % 3],
    wait: 375,
  }))
}
