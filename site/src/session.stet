// The page's state, the clock that moves it on, and what the controls do to it.
import tab
import ./mortar { Blow, Move, tick_ms }
import ./note { Note }
import ./recording { Take }
import ./speaker { Speaker }
import ./work { Control, Work }

var work = Work {}
pub var recorded = Take(Work {})
pub var is_serving = false
pub var is_sound_on = true
var grips: List<Grip> = []

// Where the player is in the take, while she listens back.
pub var is_listening_back = false
pub var place = 0

// The views draw the work as it is, or as it was at that place.
live shown = if @is_listening_back { @recorded.work_at(@place) } else { @work }
pub live duet = @shown.duet
pub live score = @shown.score
pub live batch = @shown.batch
pub live aim = @shown.aim
pub live role = @duet.role
pub live dough = @duet.mortar.dough
pub live pads_down = @grips.map(grip => grip.pad)

// The time on the browser's frame clock that the duet has reached.
var clock = 0.0

var paused_at: MonotonicTime? = none

// A busy page gets no frames, so a long gap between two counts as a short one.
const longest_frame_ms = 250.0

// A partner's note is only noticed at the next frame. Sounding it this long after it was played,
// and not at once, keeps her in time.
const partner_delay_ms = 20.0

task keep_time {
  run while tab.visible and not @is_serving and not @is_listening_back

  // No time passes for the work, or in the take, while it's paused.
  if @paused_at is some(time) {
    @clock += (Clock.monotonic() - time).float_seconds() * 1000.0
  }

  on_exit(() => @paused_at = Clock.monotonic())
  loop { catch_up(await Window.next_frame()) }
}

fn catch_up(time: F64) {
  @clock = max(@clock, time - longest_frame_ms)
  while @clock + F64(tick_ms) <= time { tick(time) }
}

fn tick(time: F64) {
  @clock += F64(tick_ms)
  notes = @work.tick()

  // Any tick may turn out to be the last before the take begins.
  if not notes.is_empty() or @recorded.is_empty() { @recorded.record(@work, notes) }
  for note in notes {
    is_players = note.part == @work.duet.players_part()
    play(note, if is_players { 0.0 } else { max(@clock + partner_delay_ms - time, 0.0) })
  }
}

fn play(note: Note, delay_ms: F64) {
  // A note is sounded once, as it was played, unless the sound is off.
  claim Speaker.play.calls.size == if old @is_sound_on { 1 } else { 0 }
  claim before Speaker.play(sound, _) { sound == note.sound }

  if @is_sound_on { Speaker.play(note.sound, delay_ms) }
}

// Every control goes through this, so that the take can show what it did, and so that none does
// anything while the player listens back.
pub fn change(control: Control) {
  if @is_listening_back { return }
  notes = @work.apply(control)
  if control == :start_batch { @recorded = Take(@work) } else { @recorded.record(@work, notes) }
  for note in notes { play(note, 0.0) }
}

// The main pad pounds or turns, as the player's role has it.
pub type Pad = main | fill(Move) | rim

// A pad's key and several pointers may all be holding it, and each can only let go for itself.
pub type Holder = key | pointer(id: Int) | click

data Grip { pad: Pad, holder: Holder }

// `time` is when the player pressed it, on the frame clock.
pub fn press(pad: Pad, holder: Holder, time: F64) {
  // While the player listens back, a pad plays nothing and leaves the work alone.
  claim if old @is_listening_back {
    Speaker.play never called
      and tick never called
      and change never called
      and Work.tap never called
  }

  if @is_listening_back { return }
  Speaker.wake()
  catch_up(time)
  @grips.push(Grip { pad, holder })
  change(match pad {
    :main => if @role == :turner { :turn } else { :pound }
    :fill(move) => :fill(move)
    :rim => :tap_rim
  })

  // Her note shouldn't have to wait for a frame.
  tick(time)
}

pub fn release(pad: Pad, holder: Holder) {
  @grips.retain(grip => grip != Grip { pad, holder })
  if not @pads_down.has(:main) { change(:let_go) }
}

pub fn is_held_by(pad: Pad, holder: Holder) -> Bool { @grips.has(Grip { pad, holder }) }

pub fn press_briefly(pad: Pad, time: F64) {
  press(pad, :click, time)
  release(pad, :click)
}

fn release_all() {
  for grip in copy @grips { release(grip.pad, grip.holder) }
}

// A key that's let go in another window is never reported.
task release_on_blur {
  loop {
    await Window.wait_for(["blur"])
    release_all()
  }
}

pub fn toggle_sound() { @is_sound_on = not @is_sound_on }

// The work waits while the fufu is on the table.
pub fn serve() {
  release_all()
  @is_serving = true
}

pub fn play_on() { @is_serving = false }

// The work waits while she listens back, too.
pub fn start_listening() {
  release_all()
  Speaker.wake()
  @is_sound_on = true
  @is_listening_back = true
  @place = 0
}

pub fn show(chosen: Int) { @place = chosen }

pub fn stop_listening() { @is_listening_back = false }

// `time` is when the player asked to, on the frame clock.
pub fn carry_on(time: F64) {
  @work = @recorded.carry_on(@place)
  @clock = time
  @paused_at = none
  @is_listening_back = false
  @is_serving = false
}

// Someone who asks to hear a blow again wants the sound on.
pub fn replay(blow: Blow) {
  @is_sound_on = true
  Speaker.wake()
  Speaker.play(:blow(blow), 0.0)
}
