// The batch that's being made, and its take.
import ./grips
import ./playback
import ./recording { Take }
import ./sound_switch
import ./work { Control, Work }

var work = Work {}
pub var recorded = Take(Work {})
pub var is_serving = false

// The views draw the work as it is, or as it was at the playback's place.
live shown = if playback.is_listening_back { @recorded.work_at(playback.place) } else { @work }
pub live duet = @shown.duet
pub live score = @shown.score
pub live batch = @shown.batch
pub live aim = @shown.aim
pub live role = @duet.role
pub live dough = @duet.mortar.dough

// Moves on by one tick. The player's notes are sounded at once, and a partner's after that delay.
pub fn tick(partner_delay_ms: F64) {
  notes = @work.tick()

  // Any tick may turn out to be the last before the take begins.
  if not notes.is_empty() or @recorded.is_empty() { @recorded.record(@work, notes) }
  for note in notes {
    is_players = note.part == @work.duet.players_part()
    sound_switch.play(note, if is_players { 0.0 } else { partner_delay_ms })
  }
}

// Every control goes through this, so that the take can show what it did, and so that none does
// anything while the player listens back.
pub fn change(control: Control) {
  if playback.is_listening_back { return }
  notes = @work.apply(control)
  if control == :start_batch { @recorded = Take(@work) } else { @recorded.record(@work, notes) }
  for note in notes { sound_switch.play(note, 0.0) }
}

// The work waits while the fufu is on the table.
pub fn serve() {
  grips.release_all()
  @is_serving = true
}

pub fn play_on() { @is_serving = false }

// Goes back to the work as it was at that place in the take, and drops the rest.
pub fn carry_on_from(place: Int) {
  @work = @recorded.carry_on(place)
  @is_serving = false
}
