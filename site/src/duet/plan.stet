// The partners make a new plan at each beat, and take its cues as they come due.
part of duet

// A third of this is just long enough for a full turn.
const esis_gap = 720

// A partner needs this long between two blows of her pestle.
const recovery_ms = 250

// If the player's move is a beat, Ama and Kofi plan their blows from it. It's timed from the tick
// in which she asks, since a fill may keep her hand waiting.
fn Duet.follow_turner(edit self, move: Move) {
  proved require @role == :turner

  now = @now + tick_ms
  @rhythm = @ear.hear(move, now) else return
  @kofi.hear_beat()
  forecast = @rhythm.forecast()
  @plan = partner.pounding_plan(forecast?.from else now, move, forecast, @has_kofi())
  @kofi.keep_clear(edit @plan)
}

// The player's blow or Esi's has just landed. That's a beat, and the others plan the gap after it.
fn Duet.follow_pounder(edit self) {
  proved require @role != :turner and @mortar.hand is none and @first_landed == @now
  proved require @role != :pounder or @last_press <= @now

  @rhythm.hear(if @role == :pounder { @last_press } else { @now })
  @kofi.hear_beat()
  @plan = @rhythm.forecast().map(it => partner.turning_plan(it, @beat_count, @has_kofi())) else []
  @beat_count += 1
  if @role == :listener { @plan.push(Cue { at: @now + esis_gap, act: :blow(:first) }) }
}

fn Duet.follow_plan(edit self) -> Note? {
  // A cue is kept until it's due, and then the first is taken first.
  claim if old @plan.first() is some(cue) {
    if old @is_due(cue) { @plan == old @plan[1..] } else { @plan.first() == cue }
  }

  // A partner leaves out a blow only if her last was under a quarter of a second ago.
  spec act = old (@plan.first_where(cue => @is_due(cue))?.act)
  claim if act is some(:blow(which)) {
    @mortar.pestle(which).swing is not none or (@landed(which) is some(last) and @now - last < 250)
  }

  // Ama reaches in on her cue if the way is clear, and there's room for a quick turn.
  claim if act is some(:reach(_))
      and old @mortar.is_at_rest()
      and @rhythm.forecast() is some(it)
      and @now + 150 <= it.from + it.gap - it.doubt {
    @mortar.hand is some(reach) and result?.sound is some(:hand(move, _)) and move == reach.move
  }

  claim @keeps_taste(old self, result)

  // No pestle lands on its cue, and no hand goes in while one is on its way.
  claim @first_landed == old @first_landed and @kofi.landed == old @kofi.landed
  claim if old (@mortar.first.swing is not none or @mortar.second.swing is not none) {
    @mortar.hand == old @mortar.hand
  }

  // A pounder's pestle is left to her.
  claim if @role == :pounder { identical(@mortar.first, old @mortar.first) }

  cue = @plan.remove(try @plan.find_where(cue => @is_due(cue)))
  tap = Note { at: @now, part: :turner, sound: :tap }
  match cue.act {
    :blow(which) => {
      // She leaves out a blow that would follow her last too soon, as it may if that one was held.
      lands_at = @now + @mortar.pestle(which).fall_ms(@swing_of(which))
      if @landed(which) is some(last) and lands_at < last + recovery_ms { return none }
      @mortar.swing(which, partner.aim(@mortar.dough, which), @swing_of(which))
      if which == :second { @kofi.begin_swing(cue) }
      none
    }
    // With no time to reach in, she keeps her place in the rhythm on the rim.
    :reach(move) => @make_partners_move(move) else tap
    :tap => tap
  }
}

// Esi's swing fits in Ama's margin, so a hand that's on time never delays her beat.
fn Duet.swing_of(self, which: Which) -> mortar.Swing {
  if @role == :listener and which == :first { :brisk } else { :measured }
}

fn Duet.is_due(self, cue: Cue) -> Bool {
  // A swing begins up to 120 ms before its blow is to land.
  claim if result { cue.at <= @now + 120 } else { cue.at > @now }

  lead = if cue.act is :blow(which) { @mortar.pestle(which).fall_ms(@swing_of(which)) } else { 0 }
  cue.at <= @now + lead
}
