// Listening back: going into it and out of it, and moving through the take meanwhile.
import tab
import widgets/toasts
import ./clock
import ./grips
import ./mixdown
import ./session
import ./sound_switch
import ./speaker { Speaker }

// While the player listens back, she's at a place in the take, which is playing or paused.
pub var is_listening_back = false
pub var place = 0
pub var is_playing = false
var is_slider_held = false

pub live length = session.recorded.length()

// Notes are cued this far ahead, so that a slow frame can't put them out of time.
const ahead_ms = 300

// The notes before this place have been cued.
var cued_until = 0

// When the place was last moved on.
var moved_at = Clock.monotonic()

action run() {
  restart if running

  @cued_until = @place
  @moved_at = Clock.monotonic()
  while @is_playing {
    cue()
    _ = await Window.next_frame()
    move_on()
  }

  Speaker.call_off(@place)
}

fn cue() {
  until = @place + ahead_ms
  if sound_switch.is_on {
    for note in session.recorded.notes_in(@cued_until, until) {
      Speaker.cue(note.sound, note.place, note.place - @place)
    }
  }

  @cued_until = until
}

// However long the page has stood still, the place never passes a note that hasn't been cued.
fn move_on() {
  passed_ms = (Clock.monotonic() - @moved_at).ms()
  @moved_at += passed_ms * 1ms
  @place = min(@place + passed_ms, min(@cued_until, @length))
  if @place == @length { @is_playing = false }
}

// Takes back the notes that are still to come, so that something can be changed.
fn halt() {
  if not run.running { return }
  run.stop()
  move_on()
  Speaker.call_off(@place)
}

fn go_on() {
  if @is_playing and not @is_slider_held and tab.visible { run() }
}

task follow_page {
  restart on tab.visible, sound_switch.is_on

  halt()
  go_on()
}

// The work waits until she goes back to it or carries on.
pub fn listen_back() {
  grips.release_all()
  sound_switch.turn_on()
  @is_listening_back = true
  @place = 0
  play()
}

// She finds the work just as she left it.
pub fn go_back() {
  pause()
  @is_listening_back = false
}

// She plays on from the place where she has paused. `time` is when she asked, on the frame clock.
pub fn carry_on(time: F64) {
  session.carry_on_from(@place)
  clock.restart_at(time)
  @is_listening_back = false
}

pub fn play() {
  Speaker.wake()
  if @place == @length { @place = 0 }
  @is_playing = true

  // If she left by Escape while holding the slider, it was gone before it could hear her let go.
  @is_slider_held = false
  go_on()
}

pub fn pause() {
  halt()
  @is_playing = false
}

pub fn seek(target: Int) {
  halt()
  @place = target.clamp(0, @length)
  go_on()
}

pub fn skip(ms: Int) {
  halt()
  seek(@place + ms)
}

// The playback waits for a drag to end, or it would sound the notes that the drag passes.
pub fn hold_slider(is_held: Bool) {
  if is_held == @is_slider_held { return }
  halt()
  @is_slider_held = is_held
  go_on()
}

// It goes on whatever the player does next, and so has its own copy of the notes.
pub action save() {
  skip if running

  notes = copy session.recorded.notes
  made = await mixdown.file_of(notes, @length) catch _ { none }
  match made {
    some(file) => Files.download(file)
    none =>
      toasts.show("The sound couldn't be saved. Please try again.", kind: :error, duration: 15s)
  }
}
