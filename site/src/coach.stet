// Chooses the one sentence that would help the player most just now.
import ./duet { Duet }
import ./note { Part }
import ./requests { Tasting }
import ./score { Score, remembered_ms }

// A held pestle is remarked on for this many milliseconds, which is long enough to read about it.
const remark_ms = 1800

// After this many beats in a row with no answer, it's plain that the partner has no room.
const crowded_beats = 4

pub fn advice(duet: Duet, score: Score) -> Str {
  // Ama's promise is made of a taste that has waited under three seconds, and of no other. It gives
  // way only to an answer.
  spec is_answered = duet.requests.answer is some(it) and duet.now - it.at < 3000
  spec is_new = duet.requests.waiting.any(it => it.move == :pinch and duet.now - it.at < 3000)
  claim (result == "Ama will taste it.") == (is_new and duet.role != :turner and not is_answered)

  tasting = duet.requests.tasting(duet.now)
  if tasting is :answered(verdict) { return verdict.words }

  was_held = score.last_hold is some(time) and duet.now - time < remark_ms
  is_ready = duet.mortar.dough.readiness() == 100
  next_fill = duet.requests.waiting.first_where(it => it.move != :pinch)?.move
  match duet.role {
    :pounder | :listener if tasting == :just_asked => "Ama will taste it."
    :turner if is_kofi_crowded(duet, score) and not is_ready =>
      "There's no room for Kofi. Slow down, or take your hand out sooner."
    :turner if is_crowded(duet, score, :turner) => "There's no room for a blow. Slow down."
    :turner if was_held => "Ama holds the pestle for as long as your hand is in the mortar."
    :pounder if was_held => "Too soon! Your blow had to wait while Ama snatched her hand away."
    :pounder | :listener if next_fill == :splash =>
      "Ama will splash in the next gap that's long enough."
    :pounder | :listener if next_fill == :quick_turn =>
      "Ama will make a quick turn in the next gap that's long enough."
    _ if is_ready => "The fufu is ready. Serve it, or play on."
    :listener => "Esi pounds and Ama turns. Call for a fill, or take the pestle yourself."
    :pounder => for_pounder(duet, score, tasting)
    :turner => for_turner(duet)
  }
}

fn for_pounder(duet: Duet, score: Score, tasting: Tasting) -> Str {
  if duet.rhythm.current(duet.now) is none {
    return "Pound in a steady beat. After three blows, Ama will turn the dough between them."
  }

  if is_crowded(duet, score, :pounder) {
    return "Ama won't risk her hand in those gaps. Slow down, or keep a steadier beat."
  }

  own = score.entries.last_where(it => it.note.sound is :blow(blow) and blow.pestle == :first)
  if own?.note.sound is some(:blow(blow)) and blow.feel.portions == 0 {
    return "That was bare wood. Aim where the dough is."
  }

  if tasting == :overdue { return "Ama needs a longer gap to taste it. Slow down." }
  "Ama has your beat. Try a new tempo, a long-short rhythm or a fill."
}

fn for_turner(duet: Duet) -> Str {
  if duet.rhythm.current(duet.now) is none {
    return "Turn in a steady beat, and Ama will pound in the gaps that you leave."
  }

  if duet.mortar.dough.is_dry() {
    return "The dough is dry, and slow to stretch. Give it a splash."
  }

  "Ama has your beat. Try a quick turn, or keep your hand in and watch her wait."
}

// Whether that part is keeping up a beat that the other of the two hasn't been able to get into.
fn is_crowded(duet: Duet, score: Score, part: Part) -> Bool {
  since = duet.rhythm.start_of_last(crowded_beats) else return false
  others = score.entries.filter(it => it.note.part != part and it.note.part != :second_pounder)
  duet.rhythm.current(duet.now) is not none
    and since >= duet.now - remembered_ms
    and others.all(it => it.note.at < since or it.note.sound == :tap)
}

// Whether a turner is keeping up a beat whose last gaps each had Ama's blow, but none of Kofi's.
fn is_kofi_crowded(duet: Duet, score: Score) -> Bool {
  var end = duet.rhythm.current(duet.now)?.from else return false
  for gaps in 1..=crowded_beats {
    start = duet.rhythm.start_of_last(gaps + 1) else return false
    if not score.first_landings.any(time => start <= time < end) { return false }
    end = start
  }

  duet.is_kofi_silent_since(end)
}
