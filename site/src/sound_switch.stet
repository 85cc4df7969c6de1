// The Sound switch, which stands between the notes that are played and the speaker.
import ./note { Note }
import ./speaker { Speaker }

pub var is_on = true

pub fn toggle() { @is_on = not @is_on }

// Someone who asks to hear something again wants the sound on.
pub fn turn_on() {
  @is_on = true
  Speaker.wake()
}

pub fn play(note: Note, delay_ms: F64) {
  // A note is sounded once, as it was played, unless the sound is off.
  claim Speaker.play.calls.size == if old @is_on { 1 } else { 0 }
  claim before Speaker.play(sound, _) { sound == note.sound }

  if @is_on { Speaker.play(note.sound, delay_ms) }
}
