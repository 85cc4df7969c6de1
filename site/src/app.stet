// A page on which two or three people make fufu, and music.
import ./bowl
import ./lane
import ./pads
import ./scene
import ./speaker { Speaker, WebSpeaker }
import ./toolbar

with Speaker = WebSpeaker {}

view Page() {
  <main class="page dark" on.keydown={pads.key_down(event)} on.keyup={pads.key_up(event)}>
    <header>
      <h1>"Mortar " <em>"and"</em> " Turning Hand"</h1>
      <toolbar.Toolbar/>
    </header>
    <div class="stage"><scene.Scene/></div>
    <lane.Lane/>
    <pads.Pads/>
    <bowl.Bowl/>
  </main>
}
