// The moves that the player has asked for, which her hand or Ama's has yet to get in. One of them
// may be a taste, which is followed here from the press to its answer. Times are in milliseconds.
import ./dough { Dough }
import ./mortar { Move }
import ./partner
import ./taste { Answer, Verdict }

// The answer to a taste stands for this long.
const answer_ms = 3000

// A taste that has waited this long is overdue.
const patience_ms = 3000

// `at` is when it was first asked for.
pub data Request { move: Move, at: Int }

pub type Requests {
  pub readonly waiting: List<Request> = [],

  // What the latest taste said.
  pub readonly answer: Answer? = none,
}
  // Only one taste waits at a time.
  claim @waiting.count(it => it.move == :pinch) <= 1

pub fn Requests.new() -> Requests { Requests {} }

pub fn Requests.is_empty(self) -> Bool { @waiting.is_empty() }

pub fn Requests.has(self, move: Move) -> Bool { @waiting.any(it => it.move == move) }

// Pressing again adds nothing while that move is waiting, so the hand never falls far behind. Each
// turn may have its own fills after it, but only one taste waits at a time.
pub fn Requests.add(edit self, move: Move, now: Int) {
  from = if move == :pinch { 0 } else { @waiting.find_where(it => it.move == :turn) else 0 }
  if not @waiting[from..].any(it => it.move == move) { @waiting.push(Request { move, at: now }) }
}

// The move that Ama should try next, in a gap that has `room` left. A pinch that won't fit holds
// nothing up, or it could keep the water from the dough for good.
pub fn Requests.next_for_ama(self, room: Int) -> Move? {
  can_pinch = partner.move_that_fits(:pinch, room) == :pinch
  @waiting.first_where(it => it.move != :pinch or can_pinch)?.move
}

// Crosses off the first request for that move, if there is one. If it's a taste, it's answered.
pub fn Requests.meet(edit self, move: Move, dough: Dough, now: Int) {
  // It takes just that request away, and adds none.
  claim @waiting.size == old @waiting.size - if old @has(move) { 1 } else { 0 }
  claim every request in @waiting { (old @waiting).has(request) }

  // A taste that's met is answered truly, and any other goes on waiting.
  claim if move == :pinch and old @has(:pinch) {
    not @has(:pinch) and @answer is some(it) and it.at == now and it.verdict.is_true_of(dough)
  } else {
    @has(:pinch) == old @has(:pinch) and @answer == old @answer
  }

  position = @waiting.find_where(it => it.move == move) else return
  _ = @waiting.remove(position)
  if move == :pinch {
    @answer = Answer { at: now, verdict: taste.verdict_on(dough) }
  }
}

// How far the player's taste has got. An answer that still stands comes before a newer taste.
pub type Tasting = idle | just_asked | overdue | answered(Verdict)

pub fn Requests.tasting(self, now: Int) -> Tasting {
  if @answer is some(answer) and now - answer.at < answer_ms { return :answered(answer.verdict) }
  request = @waiting.first_where(it => it.move == :pinch) else return :idle
  if now - request.at < patience_ms { :just_asked } else { :overdue }
}
