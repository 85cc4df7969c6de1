// How the partners plan their parts around the player's beat. Times are in milliseconds.
import ./dough { Dough }
import ./mortar { Move, Which }
import ./point { Point }
import ./rhythm { Forecast }

pub type Act = blow(Which) | reach(Move) | tap

// Something that a partner means to do. For a blow, `at` is when it should land. A blow of
// Kofi's may have to wait, so its cue also says when its gap is expected to end.
pub data Cue { at: Int, act: Act, gap_end: Int? = none }

// The hand has to be out this long before the earliest that the next blow is expected.
const margin_ms = 40

// The partners keep this pulse when they have nobody to follow.
pub const easy_gap = 700

// The move to make in a gap that has `room` left: the one that's wanted, or else a quick turn.
pub fn move_that_fits(wanted: Move, room: Int) -> Move? {
  claim if result is some(move) { move.length + 40 <= room }
  claim if wanted.length + 40 <= room { result == wanted }
  claim (result is none) == (every move: Move { move.length + 40 > room })

  if wanted.length + margin_ms <= room { return wanted }
  if Move.quick_turn.length + margin_ms <= room { return :quick_turn }
  none
}

// The answer to the player's blow number `count`. Two people split the gap into halves, and three
// into thirds. Every fourth gap has a fill.
pub fn turning_plan(forecast: Forecast, count: Int, has_kofi: Bool) -> List<Cue> {
  // Every gap has a cue for the hand, and one for Kofi if he's there.
  claim result.any(cue => cue.act is :reach(_))
  claim result.any(cue => cue.act == :blow(:second)) == has_kofi

  twelfths: List<(Int, Act)> = match (has_kofi, count % 8) {
    (true, 3) => [(4, :blow(:second)), (6, :reach(:quick_turn)), (9, :reach(:quick_turn))]
    (true, 7) => [(2, :tap), (4, :blow(:second)), (6, :tap), (8, :reach(:turn))]
    (true, _) => [(4, :blow(:second)), (8, :reach(:turn))]
    (false, 3) => [(6, :reach(:quick_turn)), (9, :reach(:quick_turn))]
    (false, 7) => [(3, :tap), (6, :reach(:quick_turn)), (9, :tap)]
    (false, _) => [(6, :reach(:turn))]
  }

  twelfths.map(((twelfth, act)) => Cue {
    at: forecast.from + forecast.gap * twelfth / 12,
    act,
    gap_end: if act == :blow(:second) { forecast.expected() } else { none },
  })
}

// A pestle needs these to fall from the top, and to rise clear of a hand again.
const fall_ms = 120
pub const lift_ms = 100

// If the player stops, the partners keep the beat this many times before they rest.
const unanswered_beats = 3

// The answer to a beat that the player plays at `now`. A blow is left out if the pestle wouldn't
// be clear again by the time that her hand is expected back.
pub fn pounding_plan(now: Int, move: Move, forecast: Forecast?, has_kofi: Bool) -> List<Cue> {
  // It's all blows, and none of Ama's comes before the middle of this gap or the end of the move.
  spec expected_gap = forecast?.gap else 700
  claim every cue in result {
    if cue.act != :blow(:second) and expected_gap >= 0 {
      cue.act == :blow(:first) and cue.at >= now + max(expected_gap / 2, move.length + 120)
    }
  }

  gap = forecast?.gap else easy_gap
  deadline = (forecast?.earliest() else now + gap) - lift_ms
  var plan = blows(now, gap, move, has_kofi).filter(cue => cue.at <= deadline)

  pulse = if plan.is_empty() { max(gap, easy_gap) } else { gap }
  for beat in 0..unanswered_beats {
    plan.append(blows(now + gap + beat * pulse, pulse, move, has_kofi))
  }

  plan
}

// Ama lands halfway through the gap, and Kofi halfway through what's left.
fn blows(from: Int, gap: Int, move: Move, has_kofi: Bool) -> List<Cue> {
  first = Cue { at: from + max(gap / 2, move.length + fall_ms), act: :blow(:first) }
  if not has_kofi { return [first] }
  [first, Cue { at: (first.at + from + gap) / 2, act: :blow(:second), gap_end: from + gap }]
}

// Each pestle keeps to its own side of the middle, and goes for the most unfinished dough there.
pub fn aim(dough: Dough, which: Which) -> Point {
  side = if which == :first { -1 } else { 1 }
  choices = [Point { x: 24 * side }, Point { x: 40 * side, y: -36 }, Point { x: 40 * side, y: 36 }]
  choices.max_by(choice => work_under(dough, choice)) else panic("there are three choices")
}

fn work_under(dough: Dough, aim: Point) -> Int {
  dough.portions.filter(it => it.is_hit(aim)).sum(it => it.lumps + 150 - it.stretch)
}
