// The rules for clicking or tapping any button but a pad. A click does nothing until it's finished,
// and the rest of a double click doesn't go to whatever has taken the button's place.
import browser
import ./focus

// A press that's this close to a click, in time and in place, repeats it.
const repeat_time = 500ms
const repeat_pixels = 20.0

data Click { button: Element, event: browser.PointerEvent, at: MonotonicTime, scroll_y: F64 }

var recent_clicks: List<Click> = []

type Press = on_button | elsewhere | ignored

var latest_press = Press.elsewhere

// The pointer that's down on a button.
var holder: Int? = none
pub live is_button_down = @holder is not none

// Whether a pointer made the latest click, wherever it was, and not a key or a screen reader.
pub var is_by_pointer = false

// These listeners hear each event before any of the page's handlers do.
pub fn watch() {
  window.on_pointerdown(event => press(event), capture: true)
  window.on_pointerup(event => lift(event), capture: true)
  window.on_pointercancel(event => lift(event), capture: true)
  window.on_click(event => finish(event), capture: true)
  window.on_keydown(_ => press_key(), capture: true)

  // A finger would still move the slider, which listens for this.
  window.on_touchstart(
    event => if @latest_press == :ignored { event.prevent_default() },
    passive: false,
  )

  // A menu or another window may be the one that hears the pointer lift.
  window.on_contextmenu(_ => @holder = none)
  window.on_blur(_ => @holder = none)
}

fn button_of(event: Event) -> Element? { event.target_element?.closest("button:not(.pad)") }

// It may have been removed, covered by the dialog or scrolled away.
fn Click.is_button_gone(self) -> Bool {
  is_covered = document.query_selector("dialog[open]") is some(it) and not it.contains(@button)
  not @button.is_connected or is_covered or window.scroll_y != @scroll_y
}

fn Click.is_near(self, other: browser.PointerEvent) -> Bool {
  (other.client_x - @event.client_x).hypot(other.client_y - @event.client_y) <= repeat_pixels
}

// This comes before each press and key, which might take away a button that its click had left.
fn forget_clicks() {
  @recent_clicks.retain(it => Clock.monotonic() - it.at <= repeat_time and it.is_button_gone())
}

fn press_key() {
  forget_clicks()
  focus.show_ring()
}

fn press(event: browser.PointerEvent) {
  forget_clicks()
  if @recent_clicks.any(click => click.is_near(event)) {
    @latest_press = :ignored
    event.stop_propagation()
  } else if button_of(event) is not none {
    @latest_press = :on_button
    @holder = event.pointer_id
  } else {
    @latest_press = :elsewhere
    return
  }

  focus.stay_put(event)
}

fn lift(event: browser.PointerEvent) {
  if @holder == event.pointer_id { @holder = none }
}

fn finish(event: browser.PointerEvent) {
  @is_by_pointer = event.detail > 0
  if not @is_by_pointer { return }
  if @latest_press != :ignored and button_of(event) is some(button) {
    focus.follow_finished_click(button)
    @recent_clicks.push(Click { button, event, at: Clock.monotonic(), scroll_y: window.scroll_y })
  } else if @latest_press != :elsewhere {
    // Even after a slide off a button there's a click, on whatever is round it.
    event.stop_propagation()
  }
}
