// Moves the work on, a tick at a time, to keep up with the browser's frames. Times are in
// milliseconds, on the clock of its frames and events.
import tab
import ./mortar { tick_ms }
import ./playback
import ./session

// The time that the work has reached.
var reached = 0.0

var paused_at: MonotonicTime? = none

// A busy page gets no frames, so a long gap between two counts as a short one.
const longest_frame_ms = 250.0

// A partner's note is only noticed at the next frame. Sounding it this long after it was played,
// and not at once, keeps her in time.
const partner_delay_ms = 20.0

task keep_time {
  run while tab.visible and not session.is_serving and not playback.is_listening_back

  // No time passes for the work, or in the take, while it's paused.
  if @paused_at is some(time) {
    @reached += (Clock.monotonic() - time).float_seconds() * 1000.0
  }

  on_exit(() => @paused_at = Clock.monotonic())
  loop { catch_up(await Window.next_frame()) }
}

pub fn catch_up(time: F64) {
  @reached = max(@reached, time - longest_frame_ms)
  while @reached + F64(tick_ms) <= time { tick(time) }
}

// Runs the next tick, whether or not it's due by `time`, which is the present.
pub fn tick(time: F64) {
  @reached += F64(tick_ms)
  session.tick(max(@reached + partner_delay_ms - time, 0.0))
}

// The work goes on from that time, with no pause left to allow for.
pub fn restart_at(time: F64) {
  @reached = time
  @paused_at = none
}
