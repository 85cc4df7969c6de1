// Where the focus goes, and so what Space does. No other file moves the focus.
//
// Space plays: it presses the main pad, or Pause or Play while the player listens back. The page
// hears it wherever the focus is, except that it presses the focused button
// - in the serving dialog, which keeps its keys from the page, and
// - among `Buttons`, unless the mouse is down on a button.
//
// So whoever clicks a button has the focus sent home, to what Space plays, while whoever came by
// the keyboard keeps her place, if it's still there.
import browser
import ./clicks
import ./grips
import ./playback
import ./session

pub const main_pad_id = "main-pad"
const play_button_id = "play-or-pause"
pub const serve_button_id = "serve"
pub const dialogs_listen_button_id = "listen-back"

// Whether a button has been clicked since the last key. The browser doesn't know that a pointer
// moved the focus then, and would draw the keyboard's ring round it.
pub var is_ring_hidden = false

var was_served_by_pointer = false

// Holds buttons that Space presses when they have the focus. A Space that began by playing goes on
// to the page as it repeats.
pub view Buttons(children: view(), ...div) {
  <div
    role="presentation"
    on.keydown={
      if event.key == " " and not event.repeat and not clicks.is_button_down {
        event.stop_propagation()
      }
    }
    on.keyup={if event.key == " " and clicks.is_button_down { event.prevent_default() }}
    on.click={if clicks.is_by_pointer { go_home() }}
    ...
  >
    children()
  </div>
}

// Space has played as it went down, so it mustn't click this as it comes up.
pub view PlayButton(children: view(), ...button) {
  <button type="button" id={play_button_id} on.keyup.space={event.prevent_default()} ...>
    children()
  </button>
}

// Some browsers click the focused button as Space comes up, even if it has pressed the main pad.
// This stops that, and has to hear the key before the pad is let go.
pub fn key_up(event: KeyEvent) {
  if event.key == " " and grips.is_held_by(:main, :key) { event.prevent_default() }
}

pub fn go_home() {
  Window.focus(if playback.is_listening_back { play_button_id } else { main_pad_id })
}

// A browser would move the focus as a pointer goes down, and leave it there even if the click were
// never finished.
pub fn stay_put(press: browser.PointerEvent) { press.prevent_default() }

pub fn follow_finished_click(button: Element) {
  button.focus(prevent_scroll: true)
  @is_ring_hidden = true
}

pub fn show_ring() { @is_ring_hidden = false }

// If she listened back from the dialog, that's where she comes back to.
pub fn return_from_playback() {
  if session.is_serving { Window.focus(dialogs_listen_button_id) } else { go_home() }
}

// The dialog takes the focus itself, and would give it back to "Serve it", where Space would open
// it again. That's only right for someone who came by the keyboard, and then dismisses it.
pub fn enter_dialog() { @was_served_by_pointer = clicks.is_by_pointer }

pub fn return_from_dismissed_dialog() {
  if @was_served_by_pointer { go_home() } else { Window.focus(serve_button_id) }
}
