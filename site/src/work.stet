// All that there is to a batch at one moment, and so all that the pictures show.
import ./batch { Batch }
import ./duet { Duet, Role }
import ./mortar { Move, tick_ms }
import ./note { Note }
import ./point { Point }
import ./score { Score }

pub data Work {
  duet: Duet = Duet(),
  score: Score = Score {},
  batch: Batch = Batch {},
  aim: Point = point.middle,
}

// Whether the two have the same portions, tally, kept blows, people and aim.
pub spec fn Work.is_like(self, other: Work) -> Bool {
  identical(@duet.mortar.dough, other.duet.mortar.dough)
    and identical(@batch, other.batch)
    and @duet.role == other.duet.role
    and @duet.has_kofi() == other.duet.has_kofi()
    and @aim == other.aim
}

// Moves on by one tick, and returns the notes that were played in it.
pub fn Work.tick(edit self) -> List<Note> {
  claim if result.is_empty() { @is_like(old self) }

  notes = @duet.tick()
  for note in notes { @add(note) }
  @score.watch(@duet.mortar, @duet.now)
  @score.forget(@duet.now)
  notes
}

// The work that much later, or just before its next note if that would come first.
pub fn Work.after_silence(self, ms: Int) -> Work {
  claim result.is_like(self)

  var work = copy self
  for _ in 0..ms / tick_ms {
    var next = copy work
    if not next.tick().is_empty() { break }
    work = next
  }

  work
}

// What the player can do to the work. After `turn`, her hand stays in until `let_go`.
pub type Control =
  | pound
  | turn
  | let_go
  | fill(Move)
  | tap_rim
  | aim_at(Point)
  | take_role(Role)
  | toggle_kofi
  | start_batch

// Returns the notes that are played at once. A blow or a move has to wait for a tick.
pub fn Work.apply(edit self, control: Control) -> List<Note> {
  match control {
    // A listener who pounds takes the pestle.
    :pound => {
      @take_role(:pounder)
      @duet.pound(@aim)
    }
    :turn => {
      @duet.ask_for(:turn)
      @duet.set_lingering(true)
    }
    :let_go => @duet.set_lingering(false)
    :fill(move) => @duet.ask_for(move)
    :tap_rim => return [@tap()]
    :aim_at(target) => @aim = target
    :take_role(role) => @take_role(role)
    :toggle_kofi => @duet.set_kofi(not @duet.has_kofi())
    :start_batch => @start_batch()
  }

  []
}

pub fn Work.tap(edit self) -> Note {
  note = @duet.tap()
  @add(note)
  note
}

fn Work.add(edit self, note: Note) {
  @score.add(note)
  @batch.add(note.sound, @duet.mortar.dough.readiness())
}

pub fn Work.take_role(edit self, role: Role) {
  if role == @duet.role { return }
  @duet.take_role(role)

  // The notes in the score were played by other people.
  @score = Score { last_blow: @score.last_blow }
}

pub fn Work.carry_on(edit self) {
  @duet.carry_on()

  // A blow that was being held has been called off, so the advice has nothing to say of it.
  @score.last_hold = none
}

pub fn Work.start_batch(edit self) {
  @duet.start_batch()
  self = Work { duet: @duet }
}
