// The finished fufu, with the story of how its sound changed.
import icons { Icon }
import widgets/dialog
import ./batch
import ./focus
import ./playback
import ./session
import ./sound_switch
import ./speaker { Speaker }
import ./transport
import ./voice
import ./waveform { Waveform }

// It's over the picture, where it can be seen on a phone without scrolling.
pub view ServeButton() {
  if session.dough.readiness() == 100 {
    <focus.Buttons class="serve">
      <button
        type="button"
        id={focus.serve_button_id}
        class="primary"
        disabled={playback.is_listening_back}
        on.click={
          focus.enter_dialog()
          session.serve()
        }
      >
        <Icon name={icons.soup}/>
        "Serve it"
      </button>
    </focus.Buttons>
  }
}

pub view Serving() {
  // The keepsake that was played last.
  var playing: Int? = none

  // Plays the keepsakes from `first` up to `end`.
  action replay(first: Int, end: Int) {
    restart if running

    for i in first..end {
      @playing = i
      sound_switch.turn_on()
      Speaker.play(:blow(session.batch.keepsakes[i]), 0.0)
      await sleep(600ms)
    }

    @playing = none
  }

  // An action outlives its view, unless it's stopped.
  fn close() {
    replay.stop()
    session.play_on()
  }

  fn play_on() {
    close()
    focus.go_home()
  }

  // This is for Escape, or a click outside the dialog.
  fn dismiss() {
    close()
    focus.return_from_dismissed_dialog()
  }

  fn make_another() {
    close()
    session.change(:start_batch)
  }

  <dialog.Dialog class="serving dark" aria-label="Your fufu is ready" on.close={dismiss()}>
    <div class="story">
      <SoupBowl/>
      <h2>"You're invited. " <span>"Let's eat."</span></h2>
      <p class="tally">{tally(session.batch)}</p>
      <div class="keepsakes" role="group" aria-label="Blows from the first to the last">
        for i, blow in session.batch.keepsakes key i {
          <button
            type="button"
            class="plain"
            class.playing={@playing == i}
            aria-label="Hear sound {i + 1}"
            on.click={replay(i, i + 1)}
          >
            <Waveform blow={blow}/>
            <em>{voice.syllable(:blow(blow))}</em>
          </button>
        }
      </div>
    </div>
    <footer>
      <button
        type="button"
        class="primary"
        autofocus
        on.click={replay(0, session.batch.keepsakes.size)}
      >
        <Icon name={icons.play}/>
        "Hear it come together"
      </button>
      <transport.ListenButton id={focus.dialogs_listen_button_id} on.click={replay.stop()}/>
      <button type="button" on.click={make_another()}>"Make another"</button>
      <button type="button" on.click={play_on()}>"Play on"</button>
    </footer>
  </dialog.Dialog>
}

fn tally(made: batch.Batch) -> Text {
  (blows, turns) = (made.blows.with_noun("blow", "blows"), made.turns.with_noun("turn", "turns"))
  splashes = made.splashes.with_noun("splash", "splashes")
  "It took {blows}, {turns}, {splashes} and {made.taps.with_noun("rim tap", "rim taps")}."
}

view SoupBowl() {
  <svg
    class="soup-bowl"
    viewBox="-160 -110 320 200"
    role="img"
    aria-label="A ball of fufu in a bowl of light soup"
  >
    <defs>
      <radialGradient id="gloss" cx="0.38" cy="0.25" r="0.85">
        <stop offset="0" stop-color="#fffaea"/>
        <stop offset="0.55" stop-color="#f5e0a8"/>
        <stop offset="1" stop-color="#cf9f50"/>
      </radialGradient>
    </defs>
    <path class="clay" d="M -148 0 Q -132 84 0 86 Q 132 84 148 0 Z"/>
    <ellipse class="lip" rx="148" ry="52"/>
    <ellipse class="soup" cy="2" rx="132" ry="42"/>
    <path class="oil" d="M -112 6 q 14 20 54 26 M 20 36 q 26 -1 44 -6"/>
    <path fill="url(#gloss)" d="M -82 2 C -88 -84 46 -84 44 0 C 30 30 -68 30 -82 2"/>
    <path class="meat" d="M 62 -16 l 26 -8 l 18 14 l -8 16 l -30 -2 Z"/>
    <ellipse class="garden-egg" cx="58" cy="20" rx="17" ry="10"/>
    <path class="pepper" d="M 86 22 q 18 -2 28 -16"/>
    for x in [-48, -16, 18] { <path class="steam" d="M {x} -70 q -8 -9 0 -18 t 0 -18"/> }
  </svg>
}
