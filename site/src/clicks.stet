// Keeps a click from doing anything until it's finished, for every button but the pads.
import browser

// Whether the latest press was on a button.
var was_button_pressed = false

// The pointer that's down on a button.
var holder: Int? = none
pub live is_button_down = @holder is not none

// Whether a button has been clicked since the last key. The browser doesn't know that a pointer
// moved the focus then, and would draw the keyboard's ring round it.
pub var is_ring_hidden = false

// These listeners hear each event before any of the page's handlers do.
pub fn watch() {
  window.on_pointerdown(event => press(event), capture: true)
  window.on_pointerup(event => lift(event), capture: true)
  window.on_pointercancel(event => lift(event), capture: true)
  window.on_click(event => finish(event), capture: true)
  window.on_keydown(_ => @is_ring_hidden = false, capture: true)

  // A menu or another window may be the one that hears the pointer lift.
  window.on_contextmenu(_ => @holder = none)
  window.on_blur(_ => @holder = none)
}

fn button_of(event: Event) -> Element? { event.target_element?.closest("button:not(.pad)") }

fn press(event: browser.PointerEvent) {
  @was_button_pressed = button_of(event) is not none
  if not @was_button_pressed { return }
  @holder = event.pointer_id

  // A browser would move the focus now, and leave it there even if the click were never finished.
  event.prevent_default()
}

fn lift(event: browser.PointerEvent) {
  if @holder == event.pointer_id { @holder = none }
}

fn finish(event: browser.PointerEvent) {
  // A key or a screen reader made it.
  if event.detail == 0 { return }
  if button_of(event) is some(button) {
    button.focus(prevent_scroll: true)
    @is_ring_hidden = true
  } else if @was_button_pressed {
    // After a slide off a button, the browser clicks whatever is round it.
    event.stop_propagation()
  }
}
