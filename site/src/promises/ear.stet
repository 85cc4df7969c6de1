// What holds over a whole run of moves. The page never calls these functions. Each plays out a run
// and returns whether a promise was kept, and its claim is that the promise always is.
part of ear

pub data Fill { move: Move, at: Int } where move != :turn

spec fn are_between(fills: [Fill], from: Int, to: Int) -> Bool {
  (every fill in fills { from <= fill.at <= to })
    and (every i in 1..fills.size { fills[i - 1].at <= fills[i].at })
}

// Whether a turn at that time keeps up the rhythm. It may be early, or late by up to half of the
// shortest gap that's remembered.
spec fn keeps_up(rhythm: Rhythm, time: Int) -> Bool {
  last = rhythm.last_beat else return false
  gap = rhythm.next_gap() else 2500
  time <= last + 2500 and every it in rhythm.gaps { time <= last + gap + it / 2 }
}

// Whatever came before, any number of fills between two turns that keep up the rhythm leave the ear
// just as it would be without them.
pub fn forgets_fills(ear: Ear, turn: Int, fills: [Fill], next_turn: Int) -> Bool {
  proved require ear.is_before(turn) and turn <= next_turn and are_between(fills, turn, next_turn)
  claim if ear.hearing(:turn, turn) returns (_, some(rhythm)) and keeps_up(rhythm, next_turn) {
    result
  }

  var plain = copy ear
  rhythm = plain.hear(:turn, turn) else return false
  var filled = copy plain
  for i, fill in fills {
    invariant filled.is_before(if i == 0 { turn } else { fills[i - 1].at })
    invariant if keeps_up(rhythm, next_turn) {
      identical(filled.sure_beats, rhythm)
        and filled.last_turn == turn
        and next_turn <= (filled.substitute?.until else next_turn)
    }

    _ = filled.hear(fill.move, fill.at)
  }

  filled.hear(:turn, next_turn) == plain.hear(:turn, next_turn) and filled == plain
}

// Nor does a fill change the beat while it waits for that turn. One that's taken for the coming
// beat gives just the rhythm that a turn right on that beat would.
pub fn keeps_beat_through_fills(ear: Ear, turn: Int, fills: [Fill], beat: Int) -> Bool {
  proved require ear.is_before(turn) and turn <= beat and are_between(fills, turn, beat)
  claim if ear.hearing(:turn, turn) returns (_, some(rhythm))
      and beat == turn + (rhythm.next_gap() else 2500) {
    result
  }

  var filled = copy ear
  rhythm = filled.hear(:turn, turn) else return false
  (_, on_the_beat) = filled.hearing(:turn, beat)
  for fill in fills {
    invariant if beat == turn + (rhythm.next_gap() else 2500) {
      identical(filled.sure_beats, rhythm)
        and filled.last_turn == turn
        and beat <= (filled.substitute?.until else beat)
    }

    if filled.hear(fill.move, fill.at) is some(heard) and heard != on_the_beat { return false }
  }

  true
}

// A turn comes right on the next beat. A fill comes `wait` after the last move, or on that beat if
// that's sooner.
pub data Press { move: Move, wait: Size }

// From the third of her steady turns on, the forecast is exactly her beat, whatever fills she adds.
pub fn follows_steady_turns(gap: Size, presses: [Press]) -> Bool {
  proved require gap <= 2500
  claim result

  var ear = Ear(), turns = 1, turn = 0, now = 0
  var rhythm = ear.hear(:turn, 0) else return false
  for press in presses {
    invariant turn <= now <= turn + gap and ear.is_before(now) and ear.last_turn == turn
    invariant ear.sure_beats.last_beat == turn and ear.sure_beats.is_steady(gap)
    invariant turns >= 1 and ear.sure_beats.gaps.size == min(turns - 1, 16)
    invariant if ear.substitute is some(it) { turn + gap <= it.until }
    invariant rhythm.is_steady(gap) and rhythm.gaps.size >= ear.sure_beats.gaps.size
    invariant rhythm.last_beat == turn or rhythm.last_beat == turn + gap

    if press.move == :turn {
      turns += 1
      turn += gap
      now = turn
    } else {
      now = min(now + press.wait, turn + gap)
    }

    if ear.hear(press.move, now) is some(heard) { rhythm = heard }
    if turns < 3 { continue }
    forecast = rhythm.forecast() else return false
    is_on_beat = forecast.from == turn or (press.move != :turn and forecast.from == turn + gap)
    if not is_on_beat or forecast.gap != gap or forecast.doubt != 0 { return false }
  }

  true
}
