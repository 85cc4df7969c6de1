// Tells which moves of a player who's turning are beats, and which are fills. Times are in
// milliseconds.
import ./mortar { Move }
import ./rhythm { Rhythm, longest_gap }

part promises/ear

// A quick turn, splash or pinch that came on the beat. It's that beat unless a full turn comes by
// `until`, which shows that it was only a fill.
data Substitute { at: Int, until: Int }

pub type Ear {
  sure_beats: Rhythm,
  substitute: Substitute? = none,
  pub readonly last_turn: Int? = none,
}
  claim if @substitute is some(it) { @sure_beats.is_before(it.at) }

// Whether no beat has been heard after that time.
pub spec fn Ear.is_before(self, time: Int) -> Bool {
  @sure_beats.is_before(time) and (@substitute?.at else time) <= time
}

pub fn Ear.new() -> Ear { Ear { sure_beats: Rhythm() } }

// Returns the rhythm to follow from now on, or none if the move is a fill.
pub fn Ear.hear(edit self, move: Move, now: Int) -> Rhythm? {
  proved require @is_before(now)
  claim @is_before(now)

  // A full turn is always a beat, and so is any move when there has been no turn for 2.5 s.
  claim if move == :turn or old @last_turn is none { result is not none }
  claim if old @last_turn is some(last) and now - last > 2500 { result is not none }

  // In the first gap after a full turn, any other move is a fill, unless it's within a sixth of a
  // gap of the next beat.
  claim if move != :turn
      and old @last_turn is some(last)
      and old @sure_beats.last_beat == last
      and old @substitute is none
      and now <= last + (old @sure_beats.next_gap() else 2500) {
    (result is not none)
      == (old @sure_beats.next_gap() is some(gap) and last + gap - now <= gap / 6)
  }

  // A fill leaves no trace.
  claim if result is none { identical(self, old self) }

  if move == :turn { @last_turn = now }
  is_turning = @last_turn is some(last) and now - last <= longest_gap
  var beats = copy @sure_beats
  if @substitute is some(it) and (now > it.until or not is_turning) { beats.hear(it.at) }

  if move == :turn or not is_turning {
    beats.hear(now)
    @sure_beats = beats
    @substitute = none
    return beats
  }

  // Until it's sure, it counts as right on the beat, so a fill just before a turn changes no tempo.
  beat = try beats.beat_near(now)
  @sure_beats = beats
  beats.hear(beat)
  @substitute = Substitute { at: now, until: beat + (beats.forecast()?.gap else 0) / 2 }
  beats
}

// The ear after `hear`, and what that returns, for claims, which can't make a call that edits.
pub fn Ear.hearing(self, move: Move, now: Int) -> (Ear, Rhythm?) {
  proved require @is_before(now)

  var ear = copy self
  rhythm = ear.hear(move, now)
  (ear, rhythm)
}
