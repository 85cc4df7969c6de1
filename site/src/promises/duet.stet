// What holds over a whole run of ticks. The page never calls these functions. Each plays out a run
// and returns whether a promise was kept, and its claim is that the promise always is.
part of duet

fn has_blow(notes: [Note], which: Which) -> Bool {
  notes.any(note => note.sound is :blow(blow) and blow.pestle == which)
}

// Whether the player isn't keeping her hand in, and has no move waiting.
spec fn Duet.is_player_still(self) -> Bool {
  @role != :turner or (not @is_lingering and @requests.is_empty())
}

// How long the slowest swing takes from there.
spec fn longest_fall(pestle: mortar.Pestle) -> Int { max((pestle.height + 9) / 10, 1) * tick_ms }

// Any pestle that has been swung lands within 125 ms of when the hand is due out, unless it's
// Kofi's and another blow is in its way.
pub fn lands_after_hold(start: Duet, which: Which) -> Bool {
  proved require start.mortar.pestle(which).swing is not none and start.is_player_still()
  claim terminates
  claim result

  clear = start.mortar.hand?.until else start.now
  var duet = copy start

  // The second pestle loses a tick if the first lands, which it can't do twice in that time.
  spec var may_lose = tick_ms
  while duet.now + tick_ms <= clear + 125 {
    invariant duet.is_player_still() and duet.mortar.pestle(which).swing is not none
    invariant if duet.mortar.hand is some(reach) {
      reach.until == clear
    } else {
      clear <= duet.now <= clear + 125 - longest_fall(duet.mortar.pestle(which)) - may_lose
    }

    invariant may_lose == tick_ms
      or (may_lose == 0
        and duet.mortar.hand is none
        and duet.mortar.first.swing is none
        and duet.first_landed is some(last)
        and last >= clear)

    if which == :second and duet.blow_in_kofis_way() is not none { return true }
    notes = duet.tick()
    if has_blow(notes, which) { return true }
    spec may_lose = if has_blow(notes, :first) { 0 } else { may_lose }
  }

  false
}

// Whatever Ama's hand is doing, the player's blow lands where she aimed within 65 ms, and adds one
// beat to the rhythm, at the tick in which she pressed.
pub fn lands_players_blow(start: Duet, aim: Point) -> Bool {
  proved require start.role == :pounder
  claim terminates
  claim result

  var duet = copy start, played = copy start.rhythm
  played.hear(start.now + tick_ms)
  duet.pound(aim)
  while duet.now + tick_ms <= start.now + 65 {
    invariant duet.role == :pounder
      and duet.mortar.first.swing == :instant
      and duet.mortar.first.aim == aim
    invariant duet.now < start.now + 60
      and (duet.mortar.hand?.until else start.now) <= start.now + 60
    invariant identical(duet.rhythm, start.rhythm) and duet.last_press == start.now + tick_ms

    if duet.tick()
        .any(note => note.sound is :blow(blow) and blow.pestle == :first and blow.aim == aim) {
      return duet.rhythm == played
    }
  }

  false
}

// Ama answers a turn with a blow halfway through the gap, or 320 ms into a short one, if that
// leaves 100 ms to lift the pestle. Until she has a forecast, she takes the gap to be 700 ms.
pub fn answers_turn(start: Duet) -> Bool {
  proved require start.role == :turner and start.is_player_still() and start.mortar.is_at_rest()
  claim result

  var duet = copy start
  duet.ask_for(:turn)
  beat = start.now + tick_ms
  forecast = duet.rhythm.forecast() else rhythm.Forecast { from: beat, gap: 700, doubt: 0 }
  due = beat + max(forecast.gap / 2, 320)
  if due + 100 > beat + forecast.gap - forecast.doubt { return true }

  duet.begin_turn(beat, due)
  for ticks in 0..(due - beat).ceil_div(tick_ms) {
    invariant duet.now == beat + 5 * ticks and duet.is_about_to_pound(beat, due)

    if duet.tick_toward_blow(beat, due) { return due <= duet.now < due + tick_ms }
  }

  false
}

spec fn opens_with_blow(plan: [Cue], due: Int) -> Bool {
  plan.first() == Cue { at: due, act: :blow(:first) } and every cue in plan {
    cue.act == :blow(:second) or (cue.act == :blow(:first) and cue.at >= due)
  }
}

// The turn that began at `beat` ends on time, and Ama's pestle is either rising while her cue
// waits, or falling so as to land when it's due.
spec fn Duet.is_about_to_pound(self, beat: Int, due: Int) -> Bool {
  height = @mortar.first.height
  is_rising = @mortar.first.swing is none
    and opens_with_blow(@plan, due)
    and @now + 120 < due
    and 5 * height >= min(400 + 4 * (@now - beat), 1200)
  is_falling = @mortar.first.swing == :measured
    and @mortar.hand is none
    and height % 10 == 0
    and due <= @now + height / 2 < due + 5

  @role == :turner
    and @is_player_still()
    and beat <= @now < due
    and beat + 320 <= due
    and (@first_landed else beat) <= beat
    and (@mortar.hand?.until else beat) <= beat + 200
    and (is_rising or is_falling)
}

fn Duet.begin_turn(edit self, beat: Int, due: Int) {
  proved require @role == :turner
    and not @is_lingering
    and @requests.waiting == [requests.Request { move: :turn, at: @now }]
    and @mortar.is_at_rest()
  proved require beat == @now + 5 and beat + 320 <= due
  proved require opens_with_blow(@plan, due)
  claim @is_about_to_pound(beat, due)

  _ = @tick()
}

fn Duet.tick_toward_blow(edit self, beat: Int, due: Int) -> Bool {
  proved require @is_about_to_pound(beat, due)
  claim @now == old @now + 5
  claim if result { due <= @now < due + 5 } else { @is_about_to_pound(beat, due) }

  has_blow(@tick(), :first)
}

// Without a second pestle, Ama answers a blow with a move halfway through the gap, if that leaves
// her a tick to begin it, 110 ms for a quick turn, and 40 ms to spare.
pub fn answers_blow(start: Duet, aim: Point) -> Bool {
  proved require start.role == :pounder and not start.has_kofi() and start.mortar.is_at_rest()
  claim result

  var duet = copy start
  duet.pound(aim)
  duet.land_blow()
  beat = duet.now
  forecast = duet.rhythm.forecast() else return true
  due = beat + forecast.gap / 2
  if due + 155 > beat + forecast.gap - forecast.doubt { return true }

  for ticks in 0..(due - beat).ceil_div(tick_ms) {
    invariant duet.now == beat + 5 * ticks and duet.is_about_to_reach(beat, due)

    if duet.tick_toward_reach(beat, due) { return due <= duet.now < due + tick_ms }
  }

  false
}

// The plan has no blows, and at most a tap before the hand goes in.
spec fn leads_to_reach(plan: [Cue], now: Int, due: Int) -> Bool {
  first = plan.first() else return false
  at = if first.act == :tap { 1 } else { 0 }
  at < plan.size
    and (at == 0 or now < first.at <= due - 10)
    and plan[at].act is :reach(_)
    and plan[at].at == due
    and every i in at..plan.size { plan[i].at >= due and plan[i].act is not :blow(_) }
}

// The pestle that landed at `beat` is rising while Ama's cue waits, and there will be room for her.
spec fn Duet.is_about_to_reach(self, beat: Int, due: Int) -> Bool {
  forecast = @rhythm.forecast() else return false
  @role == :pounder
    and beat <= @now < due
    and beat + 150 <= due
    and due + 155 <= forecast.from + forecast.gap - forecast.doubt
    and @mortar.hand is none
    and @mortar.first.swing is none
    and @mortar.second.swing is none
    and 5 * @mortar.first.height >= min(4 * (@now - beat), 400)
    and @mortar.second.height >= 80
    and leads_to_reach(@plan, @now, due)
}

fn Duet.land_blow(edit self) {
  proved require @role == :pounder and not @has_kofi() and @mortar.hand is none
  proved require @mortar.first.swing == :instant and @mortar.second.swing is none
  proved require @mortar.second.height >= 80 and @last_press == @now + 5
  claim if @rhythm.forecast() is some(it) and it.gap / 2 + 155 <= it.gap - it.doubt {
    @is_about_to_reach(@now, @now + it.gap / 2)
  }

  _ = @tick()
}

fn Duet.tick_toward_reach(edit self, beat: Int, due: Int) -> Bool {
  proved require @is_about_to_reach(beat, due)
  claim @now == old @now + 5
  claim if result { due <= @now < due + 5 } else { @is_about_to_reach(beat, due) }

  @tick().any(note => note.sound is :hand(_, _))
}
