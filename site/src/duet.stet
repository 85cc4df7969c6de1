// The player and her partners at work round the mortar. This file has the roles, what the player
// does, and the tick that brings in each of its parts. Times are in milliseconds.
import ./ear { Ear }
import ./mortar { Blow, Mortar, Move, Which, tick_ms }
import ./note { Note, Part }
import ./partner { Cue }
import ./point { Point }
import ./portion
import ./requests { Requests }
import ./rhythm { Rhythm }

part duet/hand, duet/kofi, duet/plan, promises/duet

// While the player listens, Esi pounds for her.
pub type Role = pounder | turner | listener

pub type Duet {
  pub readonly now: Int = 0,
  pub readonly role: Role = :pounder,
  pub readonly mortar: Mortar,
  pub readonly rhythm: Rhythm,
  pub readonly plan: List<Cue> = [],
  pub readonly requests: Requests = Requests(),

  // The last move that a player who's turning made.
  last_move: Move = :turn,

  // The tick in which a pounder last asked for a blow. That's her beat, even if the blow is held.
  last_press: Int = 0,

  ear: Ear = Ear(),
  is_lingering: Bool = false,

  // The pounder's beats so far, by which Ama places her fills.
  beat_count: Int = 0,

  // When the first pestle last landed.
  first_landed: Int? = none,
  kofi: Kofi = Kofi {},
}
  // The partner's hand is only ever in the mortar if there's a forecast of the next blow, and the
  // hand is due out a safe margin before the earliest that the forecast allows. Before the first
  // beat, there can only be a hand that's being snatched away because everyone has just stopped.
  claim if @role != :turner and @mortar.hand is some(reach) {
    if @rhythm.last_beat is none {
      reach.until <= @now + 60
    } else {
      @rhythm.forecast() is some(forecast)
        and reach.until + 40 <= forecast.from + forecast.gap - forecast.doubt
    }
  }

  // Beats are heard in order. The player's are timed from the coming tick.
  claim if @role == :turner { @ear.is_before(@now + tick_ms) } else { @rhythm.is_before(@now) }
  claim if @role == :pounder {
    @rhythm.is_before(@last_press) and @last_press <= @now + tick_ms
  }

  // Nobody else swings a pounder's pestle.
  claim if @role == :pounder {
    every cue in @plan { cue.act != :blow(:first) }
  }

  // A landing is in the past, and nothing but a later one makes it forgotten.
  claim every which: Which { (@landed(which) else @now) <= @now }
  claim every method {
    every which: Which {
      @landed(which) == old @landed(which) or @landed(which) == @now
    }
  }

  // No hand is still in the mortar when it's due out.
  claim if @mortar.hand is some(reach) { @now < reach.until }

  // Nor does a hand vanish. Whatever happens, it stays until it's due out, or for the 60 ms that it
  // takes to snatch it away.
  claim every method {
    if old @mortar.hand is some(reach) {
      (@mortar.hand?.until else @now) >= min(reach.until, old @now + 60)
    }
  }

  // Only a new batch undoes any of the work on the dough.
  claim every method except [start_batch] {
    every i, before in old @mortar.dough.portions {
      @mortar.dough.portions[i].lumps <= before.lumps
        and @mortar.dough.portions[i].stretch >= before.stretch
    }
  }

  // Each answer is true of the dough at the moment when it's given.
  claim every method {
    if @requests.answer is some(it) and @requests.answer != old @requests.answer {
      it.at == @now and it.verdict.is_true_of(@mortar.dough)
    }
  }

  // Ama never plans a taste herself.
  claim every cue in @plan { cue.act != :reach(:pinch) }

  // Nothing but a press starts a taste's wait again.
  claim every method except [ask_for] {
    every request in @requests.waiting { (old @requests.waiting).has(request) }
  }

  // There's no taste or answer that the player hasn't asked for.
  claim every method except [ask_for] {
    old @requests.has(:pinch)
      or (not @requests.has(:pinch)
        and (@requests.answer is none or @requests.answer == old @requests.answer))
  }

  // A partner's swing that's under way can't land too soon. A hand can only make it later.
  claim every which: Which {
    if @is_partners(which)
        and @mortar.pestle(which).swing is some(swing)
        and @landed(which) is some(last) {
      @now + @mortar.pestle(which).fall_ms(swing) >= last + recovery_ms
    }
  }

  // Each partner always swings in the same way.
  claim every which: Which {
    if @is_partners(which) and @mortar.pestle(which).swing is some(swing) {
      swing == @swing_of(which)
    }
  }

  // Kofi landed on a tick, and left room for the next blow of Ama's or Esi's.
  claim if @kofi.landed is some(last) { (@now - last) % tick_ms == 0 and @is_clear_after(last) }

pub fn Duet.new() -> Duet { Duet { mortar: Mortar(), rhythm: Rhythm() } }

// Everyone stops and changes places, and the dough stays as it is.
pub fn Duet.take_role(edit self, role: Role) {
  claim @role == role and identical(@mortar.dough, old @mortar.dough)
  claim every which: Which { @landed(which) == old @landed(which) }
  claim if role != old @role { @requests.is_empty() and @requests.answer is none }

  if role != @role { @begin_again(role) }
}

// Everyone stops, as for a change of role, but keeps their place.
pub fn Duet.carry_on(edit self) {
  claim @role == old @role and @has_kofi() == old @has_kofi() and @now == old @now
  claim identical(@mortar.dough, old @mortar.dough)

  // The beat is forgotten, no swing is under way, and a hand is out within 60 ms.
  claim @rhythm.last_beat is none and @requests.is_empty() and not @is_lingering
  claim @mortar.first.swing is none and @mortar.second.swing is none
  claim (@mortar.hand?.until else @now) <= @now + 60
  claim @requests.answer is none

  @begin_again(@role)
}

// The same people begin again, with fresh chunks.
pub fn Duet.start_batch(edit self) {
  claim @requests.is_empty() and @requests.answer is none

  @begin_again(@role)
  @mortar.refill()
}

// The beat is forgotten, but a hand that's in the mortar still has to get out.
fn Duet.begin_again(edit self, role: Role) {
  @mortar.break_off(@now)
  self = Duet {
    now: @now,
    role,
    mortar: @mortar,
    rhythm: Rhythm(),
    plan: if role == :listener { [Cue { at: @now + 300, act: :blow(:first) }] } else { [] },
    last_press: @now,
    first_landed: @first_landed,
    kofi: @kofi,
  }
}

// If the player's blow comes while the partner's hand is in, it waits for the hand to get out.
pub fn Duet.pound(edit self, aim: Point) {
  if @role != :pounder { return }
  @last_press = @now + tick_ms
  @mortar.swing(:first, aim, :instant)
  @mortar.snatch(@now)
}

// The player asks for a move, of her own hand if she's turning, and otherwise of Ama's.
pub fn Duet.ask_for(edit self, move: Move) {
  // A turner's partners follow the rhythm that the ear hears, and a fill leaves their plan alone.
  claim if @role == :turner and (old @ear).hearing(move, @now + tick_ms) returns (ear, heard) {
    identical(@ear, ear)
      and identical(@rhythm, heard else old @rhythm)
      and (heard is not none or identical(@plan, old @plan))
  }

  // Asking does nothing to the dough, and a taste waits only if it's asked for.
  claim identical(@mortar, old @mortar)
  claim @requests.has(:pinch) == (move == :pinch or old @requests.has(:pinch))

  // A taste's wait counts from the press that began it, and not from any later one.
  claim every request in @requests.waiting {
    if request.move == :pinch {
      if old @requests.has(:pinch) {
        (old @requests.waiting).has(request)
      } else {
        request.at == @now
      }
    }
  }

  @requests.add(move, @now)
  if @role == :turner { @follow_turner(move) }
}

// A player who's turning keeps her hand in the mortar for as long as she lingers, though she may
// make other moves meanwhile.
pub fn Duet.set_lingering(edit self, is_lingering: Bool) { @is_lingering = is_lingering }

pub fn Duet.players_part(self) -> Part? {
  match @role {
    :pounder => :pounder
    :turner => :turner
    :listener => none
  }
}

spec fn Duet.is_partners(self, which: Which) -> Bool { @role != :pounder or which == :second }

// When that pestle last landed.
fn Duet.landed(self, which: Which) -> Int? {
  if which == :first { @first_landed } else { @kofi.landed }
}

// The rim is outside the mortar, so the player can tap it at any time.
pub fn Duet.tap(self) -> Note {
  Note { at: @now, part: @players_part() else :turner, sound: :tap }
}

// Moves on by one tick, and returns the notes that were played in it.
pub fn Duet.tick(edit self) -> List<Note> {
  claim terminates
  claim @now == old @now + 5 and @role == old @role and @is_lingering == old @is_lingering

  // Nothing happens to the dough without a note, and nobody comes or goes.
  claim if result.is_empty() { identical(@mortar.dough, old @mortar.dough) }
  claim @has_kofi() == old @has_kofi()

  // No blow is heard while a hand is in the mortar, and a hand that lingers stays in.
  claim if @mortar.hand is not none {
    every note in result { note.sound is not :blow(_) }
  }

  claim if @role == :turner
      and @is_lingering
      and old @requests.is_empty()
      and old @mortar.hand is not none {
    @mortar.hand is not none
  }

  // Each blow that's heard has the feel of the portions that were under its pestle.
  claim every note in result {
    if note.sound is :blow(blow) {
      blow.feel == portion.feel_of((old @mortar.dough.portions).filter(it => it.is_hit(blow.aim)))
    }
  }

  // No partner's pestle lands within a quarter of a second of the last time that it did.
  claim every note in result {
    if note.sound is :blow(blow)
        and @is_partners(blow.pestle)
        and old @landed(blow.pestle) is some(last) {
      note.at - last >= 250
    }
  }

  // Nor does it land within 0.1 s after the other pestle, whoever has that.
  claim every note in result {
    if note.sound is :blow(blow) and @is_partners(blow.pestle) {
      every which: Which {
        if which != blow.pestle and @landed(which) is some(last) { note.at - last >= 100 }
      }
    }
  }

  // Each blow is remembered as its pestle's last landing, until there's a later one.
  claim every note in result {
    if note.sound is :blow(blow) { @landed(blow.pestle) == note.at }
  }

  // Only a turner's presses change the beat that's followed, however long her moves have to wait.
  claim if @role == :turner {
    identical(@ear, old @ear) and identical(@rhythm, old @rhythm)
  }

  // Nothing but a blow of the first pestle changes a pounder's.
  claim identical(@rhythm, old @rhythm)
    or result.any(note => note.sound is :blow(blow) and blow.pestle == :first)

  // A pinch leaves every portion just as it was.
  claim if result.all(note => note.sound is :hand(:pinch, _) | :tap) {
    identical(@mortar.dough, old @mortar.dough)
  }

  // A taste waits until there's a pinch, or Ama is listening for a beat, and is then answered.
  // There's no pinch or answer without one.
  spec is_pinched = result.any(note => note.sound is :hand(:pinch, _))
  claim if not old @requests.has(:pinch) {
    not is_pinched and not @requests.has(:pinch) and @requests.answer == old @requests.answer
  } else if is_pinched or (@role != :turner and @rhythm.current(@now) is none) {
    not @requests.has(:pinch) and @requests.answer?.at == @now
  } else {
    @requests.has(:pinch) and @requests.answer == old @requests.answer
  }

  is_kofi_waiting = @give_way()
  @now += tick_ms
  if @role == :turner and @is_lingering and @requests.is_empty() { @mortar.linger(@now) }

  var notes = List<Note>()
  if @mortar.tick(@now, is_kofi_waiting) is some(blow) { notes.push(@hear_blow(blow)) }
  if @make_players_move() is some(note) { notes.push(note) }
  if @follow_plan() is some(note) { notes.push(note) }
  @answer_without_pinch()
  notes
}

fn Duet.hear_blow(edit self, blow: Blow) -> Note {
  proved require @mortar.hand is none and @mortar.pestle(blow.pestle).swing is none
  proved require @role != :pounder or @last_press <= @now
  proved require blow.pestle == :first or @is_clear_after(@now)

  // A turner's partners keep every cue, apart from Ama's in the next quarter of a second.
  claim if @role == :turner {
    every cue in old @plan {
      @plan.has(cue) or (blow.pestle == :first and cue.act == :blow(:first) and cue.at < @now + 250)
    }
  }

  if blow.pestle == :second {
    @kofi.land(@now)
    return Note { at: @now, part: :second_pounder, sound: :blow(blow) }
  }

  @first_landed = @now
  if @role == :turner { @drop_hasty_blows() } else { @follow_pounder() }
  Note { at: @now, part: :pounder, sound: :blow(blow) }
}
