// A page on which two or three people make fufu, and music.
import widgets/toasts
import ./bowl
import ./clicks
import ./coach
import ./focus
import ./lane
import ./pads
import ./playback
import ./scene
import ./serving
import ./session
import ./speaker { Speaker, WebSpeaker }
import ./toolbar
import ./transport

with Speaker = WebSpeaker {}

live advice = Text(
  if playback.is_listening_back {
    "Listening back."
  } else {
    coach.advice(session.duet, session.score)
  }
)

view Page() {
  // A finger is only allowed to start the sound as it lifts.
  <main
    class="page dark"
    class.no-ring={focus.is_ring_hidden}
    on.mount={clicks.watch()}
    on.keydown={
      if playback.is_listening_back { transport.key_down(event) } else { pads.key_down(event) }
    }
    on.keyup={
      focus.key_up(event)
      pads.key_up(event)
    }
    on.pointerup={Speaker.wake()}
  >
    <header>
      <hgroup>
        <h1>"Mortar " <em>"and"</em> " Turning Hand"</h1>
        <p>"Make fufu by ear, from knock to thump."</p>
      </hgroup>
      <focus.Buttons class="listen"><transport.ListenButton/></focus.Buttons>
      <toolbar.Toolbar/>
    </header>
    <div class="stage">
      <scene.Scene/>
      <serving.ServeButton/>
      <p class="advice" role="status">{@advice}</p>
    </div>
    <lane.Lane/>
    if playback.is_listening_back { <transport.Transport/> } else { <pads.Pads/> }
    <bowl.Bowl/>
    if session.is_serving and not playback.is_listening_back { <serving.Serving/> }
    <toasts.ToastList/>
  </main>
}
