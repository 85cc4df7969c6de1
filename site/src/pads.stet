// The pads that the player drums on, and their keys.
import ./clicks
import ./duet { Role }
import ./focus
import ./grips { Pad }
import ./point
import ./session

pub view Pads() {
  <div class="pads" role="group" aria-label="Pads">
    <PadButton
      id={focus.main_pad_id}
      class="main"
      pad={:main}
      label={main_label(session.role)}
      key_name="Space"
    />
    <PadButton pad={:fill(:quick_turn)} label="Quick turn" key_name="J"/>
    <PadButton pad={:fill(:splash)} label="Splash" key_name="K"/>
    <PadButton pad={:rim} label="Rim tap" key_name="L"/>
    <PadButton pad={:fill(:pinch)} label="Taste" key_name="T"/>
  </div>
}

table main_label(role: Role) -> Str {
  :pounder  => "Pound"
  :turner   => "Turn"
  :listener => "Take the pestle"
}

// A pad plays as it goes down, since a click would come too late for a rhythm. A click that no
// pointer made comes from Enter or a screen reader, and plays a short press.
view PadButton(pad: Pad, label: Str, key_name: Str, ...button) {
  <button
    type="button"
    class="pad plain"
    class.down={grips.pads_down.has(pad)}
    aria-label={label}
    aria-keyshortcuts={key_name}
    on.pointerdown={pointer_down(pad, event)}
    on.pointerup={pointer_up(pad, event)}
    on.pointercancel={pointer_up(pad, event)}
    on.pointerleave={pointer_up(pad, event)}
    on.contextmenu={event.prevent_default()}
    on.click={if not clicks.is_by_pointer { grips.press_briefly(pad, event.time_stamp) }}
    ...
  >
    <strong>{label}</strong>
    <kbd>{key_name}</kbd>
  </button>
}

pub fn pointer_down(pad: Pad, event: PointerEvent) {
  if event.button == 0 { grips.press(pad, :pointer(event.id), event.time_stamp) }
}

pub fn pointer_up(pad: Pad, event: PointerEvent) { grips.release(pad, :pointer(event.id)) }

fn pad_for(key: Str) -> Pad? {
  match key {
    " " => :main
    "j" | "J" => :fill(:quick_turn)
    "k" | "K" => :fill(:splash)
    "l" | "L" => :rim
    "t" | "T" => :fill(:pinch)
    else => none
  }
}

// How far an arrow key moves the aim, in millimeters.
fn shift_for(key: Str) -> (Int, Int)? {
  match key {
    "ArrowLeft" => (-30, 0)
    "ArrowRight" => (30, 0)
    "ArrowUp" => (0, -30)
    "ArrowDown" => (0, 30)
    else => none
  }
}

pub fn key_down(event: KeyEvent) {
  if event.ctrl or event.meta or event.alt { return }
  if pad_for(event.key) is some(pad) {
    event.prevent_default()
    if not event.repeat { grips.press(pad, :key, event.time_stamp) }
  } else if session.role == :pounder and shift_for(event.key) is some((right, down)) {
    event.prevent_default()
    session.change(:aim_at(point.inside(F64(session.aim.x + right), F64(session.aim.y + down))))
  }
}

pub fn key_up(event: KeyEvent) {
  if pad_for(event.key) is some(pad) { grips.release(pad, :key) }
}
