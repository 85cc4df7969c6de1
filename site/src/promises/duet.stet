// What holds over a whole run of ticks. The page never calls these functions. Each plays out a run
// and returns whether a promise was kept, and its claim is that the promise always is.
part of duet

fn has_blow(notes: [Note], which: Which) -> Bool {
  notes.any(note => note.sound is :blow(blow) and blow.pestle == which)
}

// Whether the player isn't keeping her hand in, and has no move waiting.
spec fn Duet.is_player_still(self) -> Bool {
  @role != :turner or (not @is_lingering and @waiting.is_empty())
}

// How long the slowest swing takes from there.
spec fn longest_fall(pestle: mortar.Pestle) -> Int { max((pestle.height + 9) / 10, 1) * tick_ms }

// Any pestle that has been swung lands within 125 ms of when the hand is due out.
pub fn lands_after_hold(start: Duet, which: Which) -> Bool {
  proved require start.mortar.pestle(which).swing is not none and start.is_player_still()
  claim terminates
  claim result

  clear = start.mortar.hand?.until else start.now
  var duet = copy start

  // The second pestle loses a tick if the first lands, which it can't do twice in that time.
  spec var may_lose = tick_ms
  while duet.now + tick_ms <= clear + 125 {
    invariant duet.is_player_still() and duet.mortar.pestle(which).swing is not none
    invariant if duet.mortar.hand is some(reach) {
      reach.until == clear
    } else {
      clear <= duet.now <= clear + 125 - longest_fall(duet.mortar.pestle(which)) - may_lose
    }

    invariant may_lose == tick_ms
      or (may_lose == 0
        and duet.mortar.hand is none
        and duet.mortar.first.swing is none
        and duet.first_landed is some(last)
        and last >= clear)

    notes = duet.tick()
    if has_blow(notes, which) { return true }
    spec may_lose = if has_blow(notes, :first) { 0 } else { may_lose }
  }

  false
}

// The player's blow lands where she aimed within 65 ms, whatever Ama's hand is doing.
pub fn lands_players_blow(start: Duet, aim: Point) -> Bool {
  proved require start.role == :pounder
  claim terminates
  claim result

  var duet = copy start
  duet.pound(aim)
  while duet.now + tick_ms <= start.now + 65 {
    invariant duet.role == :pounder
      and duet.mortar.first.swing == :instant
      and duet.mortar.first.aim == aim
    invariant duet.now < start.now + 60
      and (duet.mortar.hand?.until else start.now) <= start.now + 60

    if duet.tick()
        .any(note => note.sound is :blow(blow) and blow.pestle == :first and blow.aim == aim) {
      return true
    }
  }

  false
}
