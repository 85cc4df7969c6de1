// The controls for listening back, which take the place of the pads, and their keys.
import icons { Icon }
import ./focus
import ./playback
import ./session

// An arrow key moves the slider this far.
const skip_ms = 1000

pub view ListenButton(...button) {
  <button
    type="button"
    class="listen-back"
    disabled={session.recorded.is_empty() or playback.is_listening_back}
    on.click={
      playback.listen_back()
      focus.go_home()
    }
    ...
  >
    <span class="headphones"><Icon name={icons.headphones}/></span>
    "Listen back"
  </button>
}

pub view Transport() {
  <div class="transport" role="group" aria-label="Playback">
    <focus.PlayButton class="primary play" aria-keyshortcuts="Space" on.click={play_or_pause()}>
      <Icon name={if playback.is_playing { icons.pause } else { icons.play }}/>
      if playback.is_playing { "Pause" } else { "Play" }
    </focus.PlayButton>
    <input
      type="range"
      aria-label="Place in the take"
      aria-valuetext={@time}
      min="0"
      max={playback.length}
      value={playback.place}
      on.input={playback.seek(value)}
      on.pointerdown={playback.hold_slider(event.button == 0)}
      on.pointerup={playback.hold_slider(false)}
      on.pointercancel={playback.hold_slider(false)}
      on.keydown.up.prevent={playback.skip(skip_ms)}
      on.keydown.down.prevent={playback.skip(-skip_ms)}
    />
    <p class="time">{@time}</p>
    if session.recorded.is_cut { <p class="cut">"Only the first five minutes were kept."</p> }
    <focus.Buttons class="choices">
      <button type="button" aria-keyshortcuts="Escape" on.click={go_back()}>
        "Back to the mortar"
      </button>
      <button type="button" disabled={playback.is_playing} on.click={carry_on(event.time_stamp)}>
        "Carry on from here"
      </button>
      <button
        type="button"
        class="save"
        aria-disabled={playback.save.running}
        on.click={playback.save()}
      >
        if playback.save.running { "Saving…" } else { "Save sound" }
      </button>
    </focus.Buttons>
  </div>
}

live time = "{clock_time(playback.place)} / {clock_time(playback.length)}"

fn clock_time(ms: Int) -> Text { "{ms / 60_000}:{(ms / 1000 % 60).zero_pad(2)}" }

expect [0, 999, 59_999, 60_000, 300_995].map(clock_time) == ["0:00", "0:00", "0:59", "1:00", "5:00"]

fn play_or_pause() {
  if playback.is_playing { playback.pause() } else { playback.play() }
}

fn go_back() {
  playback.go_back()
  focus.return_from_playback()
}

fn carry_on(pressed_at: F64) {
  playback.carry_on(pressed_at)
  focus.go_home()
}

pub fn key_down(event: KeyEvent) {
  if event.ctrl or event.meta or event.alt { return }
  match event.key {
    " " => if not event.repeat { play_or_pause() }
    "Escape" => go_back()
    "ArrowLeft" => playback.skip(-skip_ms)
    "ArrowRight" => playback.skip(skip_ms)
    "Home" => playback.seek(0)
    "End" => playback.seek(playback.length)
    else => return
  }

  event.prevent_default()
}
