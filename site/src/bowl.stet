// The mortar from above, where the player aims, and what the last blow met there.
import ./dough_picture { DoughPicture }
import ./focus
import ./grips
import ./mortar { Blow }
import ./playback
import ./point { Point }
import ./portion { Percent }
import ./session
import ./voice
import ./waveform { Waveform }

// The picture reaches this many millimeters from the middle.
const half_width = 190.0

live can_aim = session.role == :pounder and not playback.is_listening_back

pub view Bowl() {
  <section class="bowl" aria-label="In the mortar">
    <TopView/>
    <Readiness percent={session.dough.readiness()}/>
    <LastBlow blow={session.score.last_blow}/>
    <focus.Buttons class="finish">
      if @can_aim {
        <small>"Aim by pressing the dough, or with the arrow keys."</small>
      }
      <button
        type="button"
        class="ghost"
        disabled={playback.is_listening_back}
        on.click={session.change(:start_batch)}
      >
        "Start over"
      </button>
    </focus.Buttons>
  </section>
}

fn place_of(event: PointerEvent) -> Point {
  scale = 2.0 * half_width / event.width
  point.inside((event.x * scale - half_width).round(), (event.y * scale - half_width).round())
}

view TopView() {
  live aim = if session.role == :pounder { session.aim } else { session.duet.mortar.first.aim }

  <svg
    class="top-view"
    class.aiming={@can_aim}
    viewBox="{-half_width} {-half_width} {2.0 * half_width} {2.0 * half_width}"
    role="img"
    aria-label="The mortar from above"
    on.pointerdown={
      if @can_aim and event.button == 0 {
        session.change(:aim_at(place_of(event)))
        grips.press_briefly(:main, event.time_stamp)
      }
    }
  >
    <defs>
      <dough_picture.Filter stretch={session.dough.feel().stretch}/>
      <radialGradient id="hollow">
        <stop offset="0.55" stop-color="#8d5c31"/>
        <stop offset="1" stop-color="#583319"/>
      </radialGradient>
    </defs>
    <circle class="rim" r="186"/>
    <circle class="grain" r="176"/>
    <circle r={point.floor_radius + 6} fill="url(#hollow)"/>
    for radius in [22, 52, 86, 124] { <circle class="grain" r={radius}/> }
    <DoughPicture dough={session.dough}/>
    <Target aim={@aim}/>
  </svg>
}

// A ring round all that the pestle would hit, and a dot on each portion, which is dark if it's
// there.
view Target(aim: Point) {
  for i, it in session.dough.portions key i {
    <circle
      class="dot"
      class.under={it.is_hit(aim)}
      style.translate="{it.place.x}px {it.place.y}px"
    />
  }
  <circle class="target" cx={aim.x} cy={aim.y} r={portion.hit_radius}/>
}

table stage(readiness: Percent) -> Str {
  0..=14  => "Boiled chunks"
  15..=44 => "Coarse mash"
  45..=69 => "Sticky paste"
  70..=99 => "Coming together"
  100     => "Smooth fufu"
}

view Readiness(percent: Percent) {
  <div class="readiness">
    <h2>{stage(percent)}</h2>
    <span>"{percent}%"</span>
    <progress aria-label="Readiness" max="100" value={percent}></progress>
  </div>
}

view LastBlow(blow: Blow?) {
  live feel = blow?.feel else portion.Feel { portions: 0, wood: 0, lumps: 0, water: 0, stretch: 0 }

  <div class="last-blow">
    <p>
      if blow is some(it) {
        <em>"{voice.syllable(:blow(it))}!"</em>
        " The last blow hit {it.feel.portions} of {session.dough.portions.size} portions."
      } else {
        "Each blow sounds whatever is inside the ring."
      }
    </p>
    <Waveform blow={blow}/>
    <dl>
      <Gauge label="Bare wood" color="#c27b45" percent={@feel.wood}/>
      <Gauge label="Lumps" color="#fbf0d9" percent={@feel.lumps}/>
      <Gauge label="Water" color="#7cc6f2" percent={@feel.water}/>
      <Gauge label="Stretch" color="#f2b23e" percent={@feel.stretch}/>
    </dl>
  </div>
}

view Gauge(label: Str, color: Literal, percent: Percent) {
  <div class="gauge">
    <dt>{label}</dt>
    <dd>
      <span class="track">
        <span style.width="{percent}%" style.background-color={color}></span>
      </span>
      "{percent}%"
    </dd>
  </div>
}
