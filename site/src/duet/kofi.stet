// Kofi, who has the second pestle. He gives way to the first, and nobody waits for him. If a blow
// of his would land too close to another, it waits, or is left out if its gap has no room for that.
part of duet

// He keeps this far from the blows of the first pestle, or the two would collide.
const spacing_ms = 100

type Kofi {
  // When he joined, or none while he's away.
  joined: Int? = none,
  landed: Int? = none,

  // When the gap that he last swung for is expected to end, or none if a beat has ended it.
  gap_end: Int? = none,
}

// Each of his blows belongs to the gap for which it was planned.
fn Kofi.begin_swing(edit self, cue: Cue) { @gap_end = cue.gap_end }

// The next beat ends that gap, however early it comes.
fn Kofi.hear_beat(edit self) { @gap_end = none }

// Whether he could land after a blow at that time, and still lift his pestle before his gap ends.
fn Kofi.can_wait_for(self, other: Int) -> Bool {
  @gap_end is some(end) and other + spacing_ms + partner.lift_ms <= end
}

fn Kofi.land(edit self, now: Int) { @landed = now }

// He can't give way once he has landed, so none of a new plan's blows may be due too soon after
// his. One could be, since a move that comes well after its beat makes a plan that's under way.
fn Kofi.keep_clear(self, edit plan: List<Cue>) {
  last = @landed else return
  plan = plan.map(cue => Cue { ..cue, at: max(cue.at, last + spacing_ms) })
}

pub fn Duet.has_kofi(self) -> Bool { @kofi.joined is not none }

// He joins at the next beat, but leaves at once.
pub fn Duet.set_kofi(edit self, is_there: Bool) {
  if is_there {
    @kofi.joined = @kofi.joined else @now
    return
  }

  @kofi.joined = none
  @plan.retain(cue => cue.act != :blow(:second))
  @mortar.rest_second()
}

// Whether he has been there since that time, and hasn't landed.
pub fn Duet.is_kofi_silent_since(self, time: Int) -> Bool {
  has_landed = @kofi.landed is some(last) and last >= time
  @kofi.joined is some(joined) and joined < time and not has_landed
}

// Returns whether he has to wait in the coming tick. If he has no time to, he leaves his blow out.
fn Duet.give_way(edit self) -> Bool {
  claim result
    == old (@blow_in_kofis_way() is some(other)
      and @kofi.gap_end is some(end)
      and other + 100 <= end - 100)

  // Nobody waits for him.
  claim identical(@plan, old @plan)
    and identical(@mortar.first, old @mortar.first)
    and identical(@mortar.hand, old @mortar.hand)

  other = @blow_in_kofis_way() else return false
  has_time = @kofi.can_wait_for(other)
  if not has_time { @mortar.rest_second() }
  has_time
}

// The time of the first pestle's blow that Kofi's swing would land too close to, if there is one.
// While a hand is in, nobody can tell when either will land.
fn Duet.blow_in_kofis_way(self) -> Int? {
  // It's a blow that has landed or is to come, and it's less than 0.1 s from where his would land.
  claim if result is some(other) {
    @mortar.hand is none
      and @mortar.second.swing is not none
      and (other == @first_landed or other == @next_first_blow())
      and (@now + longest_fall(@mortar.second) - other).abs() < 100
  }

  if @mortar.hand is not none { return none }
  own = @now + try @mortar.second.ms_to_land()

  // He loses a tick anyway if the first pestle lands during his swing.
  if @next_first_blow() is some(next) and next - spacing_ms < own < next + spacing_ms - tick_ms {
    return next
  }

  last = try @first_landed
  if own < last + spacing_ms { last } else { none }
}

// When Ama's or Esi's next blow will land, if no hand holds it up. The player's can't be foreseen.
fn Duet.next_first_blow(self) -> Int? {
  if @role == :pounder { return none }
  if @mortar.first.ms_to_land() is some(left) { return @now + left }
  cue = try @plan.filter(cue => cue.act == :blow(:first)).min_by(cue => cue.at)
  due = @now + max((cue.at - @now).ceil_div(tick_ms), 1) * tick_ms
  if @first_landed is some(last) { max(due, last + recovery_ms) } else { due }
}

// Ama has just landed, and will leave out any blow that's due too soon after that. Those go from
// her plan now, so that Kofi doesn't give way to them.
fn Duet.drop_hasty_blows(edit self) {
  @plan.retain(cue => cue.act != :blow(:first) or cue.at > @now + recovery_ms - tick_ms)
}

// Whether neither Ama nor Esi has a blow to come, under way or planned, within 0.1 s of that time.
spec fn Duet.is_clear_after(self, time: Int) -> Bool {
  if @role == :pounder or @now >= time + 100 { return true }
  if @mortar.first.ms_to_land() is some(left) { return @now + left >= time + 100 }
  if @first_landed is some(last) and last + 250 >= time + 100 { return true }
  every cue in @plan { cue.act != :blow(:first) or cue.at > time + 100 - tick_ms }
}
