// The rules for clicking or tapping any button but a pad. A click does nothing until it's finished,
// and the rest of a double click doesn't go to whatever has taken the button's place.
import browser

// A press that's this close to a click, in time and in place, repeats it.
const repeat_time = 500ms
const repeat_pixels = 20.0

data Click { button: Element, event: browser.PointerEvent, at: MonotonicTime, scroll_y: F64 }

var recent_clicks: List<Click> = []

type Press = on_button | elsewhere | ignored

var latest_press = Press.elsewhere

// The pointer that's down on a button.
var holder: Int? = none
pub live is_button_down = @holder is not none

// Whether a button has been clicked since the last key. The browser doesn't know that a pointer
// moved the focus then, and would draw the keyboard's ring round it.
pub var is_ring_hidden = false

// These listeners hear each event before any of the page's handlers do.
pub fn watch() {
  window.on_pointerdown(event => press(event), capture: true)
  window.on_pointerup(event => lift(event), capture: true)
  window.on_pointercancel(event => lift(event), capture: true)
  window.on_click(event => finish(event), capture: true)
  window.on_keydown(_ => press_key(), capture: true)

  // A finger would still move the slider, which listens for this.
  window.on_touchstart(
    event => if @latest_press == :ignored { event.prevent_default() },
    passive: false,
  )

  // A menu or another window may be the one that hears the pointer lift.
  window.on_contextmenu(_ => @holder = none)
  window.on_blur(_ => @holder = none)
}

fn button_of(event: Event) -> Element? { event.target_element?.closest("button:not(.pad)") }

// It may have been removed, covered by the dialog or scrolled away.
fn Click.is_button_gone(self) -> Bool {
  is_covered = document.query_selector("dialog[open]") is some(it) and not it.contains(@button)
  not @button.is_connected or is_covered or window.scroll_y != @scroll_y
}

fn Click.is_near(self, other: browser.PointerEvent) -> Bool {
  (other.client_x - @event.client_x).hypot(other.client_y - @event.client_y) <= repeat_pixels
}

// This comes before each press and key, which might take away a button that its click had left.
fn forget_clicks() {
  @recent_clicks.retain(it => Clock.monotonic() - it.at <= repeat_time and it.is_button_gone())
}

fn press_key() {
  forget_clicks()
  @is_ring_hidden = false
}

fn press(event: browser.PointerEvent) {
  forget_clicks()
  if @recent_clicks.any(click => click.is_near(event)) {
    @latest_press = :ignored
    event.stop_propagation()
  } else if button_of(event) is not none {
    @latest_press = :on_button
    @holder = event.pointer_id
  } else {
    @latest_press = :elsewhere
    return
  }

  // A browser would move the focus now, and leave it there even if the click were never finished.
  event.prevent_default()
}

fn lift(event: browser.PointerEvent) {
  if @holder == event.pointer_id { @holder = none }
}

fn finish(event: browser.PointerEvent) {
  // A key or a screen reader made it.
  if event.detail == 0 { return }
  if @latest_press != :ignored and button_of(event) is some(button) {
    button.focus(prevent_scroll: true)
    @is_ring_hidden = true
    @recent_clicks.push(Click { button, event, at: Clock.monotonic(), scroll_y: window.scroll_y })
  } else if @latest_press != :elsewhere {
    // Even after a slide off a button there's a click, on whatever is round it.
    event.stop_propagation()
  }
}
