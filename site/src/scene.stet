// The people at work, drawn from the state of the mortar.
import ./cast { Person }
import ./courtyard { Courtyard }
import ./dough_picture { DoughPicture }
import ./note { Note, Part }
import ./pads
import ./people { NameTag, PestleInHand, Pounder, Turner }
import ./playback
import ./pose { floor }
import ./session
import ./voice

live now = session.duet.now
live has_kofi = session.duet.has_kofi()
live pounders_stance = pose.pounding(session.duet.mortar.first, 1.0)
live kofis_stance = pose.pounding(session.duet.mortar.second, -1.0)

live last_tap =
  session.score.entries.last_where(it => it.note.sound is :tap and it.note.part == :turner)

live last_pinch = session.score.stays.last_where(it => it.move == :pinch)

live turning = pose.turning(
  session.duet.mortar.hand,
  @last_tap.map(it => @now - it.note.at),
  @last_pinch.map(it => @now - it.until),
  @now,
)

const mirror = "translate(900 0) scale(-1 1)"

// A sound is written in the air for this long.
const echo_ms = 650

fn who(part: Part) -> Person { cast.person(session.role, part) }

// The picture is one more main pad. Its empty on.pointermove makes it follow a pointer that slides
// off it, and it has no menu to take the pointer away, so it always hears that pointer lift.
pub view Scene() {
  live is_playable = session.role != :listener and not playback.is_listening_back

  <svg
    class="scene"
    class.playable={@is_playable}
    viewBox="205 20 550 470"
    preserveAspectRatio="xMidYMax meet"
    role="img"
    aria-label="A courtyard at dusk, with a pounder and a turner at a wooden mortar"
    on.pointerdown={if @is_playable { pads.pointer_down(:main, event) }}
    on.pointerup={pads.pointer_up(:main, event)}
    on.pointercancel={pads.pointer_up(:main, event)}
    on.pointermove={}
    on.contextmenu={event.prevent_default()}
  >
    <defs><people.Print/></defs>
    <Courtyard/>
    if @has_kofi {
      <g class="newcomer" transform={mirror}><Pounder person={:kofi} stance={@kofis_stance}/></g>
    }
    <Pounder person={who(:pounder)} stance={@pounders_stance}/>
    <WoodenMortar/>
    if @has_kofi {
      <g class="newcomer" transform={mirror}>
        <PestleInHand person={:kofi} stance={@kofis_stance}/>
      </g>
    }
    <PestleInHand person={who(:pounder)} stance={@pounders_stance}/>
    <Turner person={who(:turner)} stance={@turning}/>
    <WaterBowl/>
    <NameTag person={who(:pounder)} x={290.0} y={471.0}/>
    <NameTag person={who(:turner)} x={690.0} y={474.0}/>
    if @has_kofi { <NameTag person={:kofi} x={664.0} y={150.0}/> }
    for entry in session.score.entries {
      if @now - entry.note.at < echo_ms {
        <Echo note={entry.note} age={F64(@now - entry.note.at) / F64(echo_ms)}/>
      }
    }
  </svg>
}

view WoodenMortar() {
  // Elastic dough stands up in a dome.
  live dome = F64(session.dough.feel().stretch) / 100.0

  <g transform="translate({floor.xy()})">
    <ellipse class="shadow" cy="92" rx="118" ry="20"/>
    <path
      class="body"
      d="M -118 0 Q -116 52 -74 70 L -84 92 Q 0 116 84 92 L 74 70 Q 116 52 118 0 Z"
    />
    <path class="carving" d="M -74 70 Q 0 96 74 70"/>
    <path class="carving dotted" d="M -103 38 Q 0 104 103 38"/>
    <ellipse class="rim" rx="118" ry="55"/>
    <ellipse class="inner-wall" cy="-1" rx="106" ry="47"/>
    <ellipse class="floor" cy="6" rx="98" ry="40"/>
    <g transform="translate(0 {1.0 - 7.0 * @dome}) scale({pose.across} {pose.into + 0.12 * @dome})">
      <DoughPicture dough={session.dough}/>
    </g>
  </g>
}

view WaterBowl() {
  <g transform="translate(566 458)">
    <path class="calabash" d="M -33 0 Q -28 24 0 24 Q 28 24 33 0 Z"/>
    <ellipse class="water" rx="32" ry="9"/>
  </g>
}

// `age` goes from 0 to 1 as the sound dies away.
view Echo(note: Note, age: F64) {
  live start = match note.part {
    :pounder => pose.spot(378.0, 318.0)
    :second_pounder => pose.spot(522.0, 296.0)
    :turner => pose.spot(548.0, 322.0)
  }

  <g class="echo" opacity={1.0 - age * age}>
    match note.sound {
      :blow(_) => <ellipse
        class="ripple"
        cx={floor.x}
        cy={floor.y}
        rx={120.0 + 70.0 * age}
        ry={56.0 + 33.0 * age}
        opacity={0.6 * (1.0 - age)}
      />
      :hand(:splash, _) => for i, spread in [-1.0, -0.55, -0.1, 0.3, 0.7] key i {
        <circle
          class="drop"
          cx={470.0 + 110.0 * spread * age.sqrt()}
          cy={floor.y - 10.0 - (230.0 - 130.0 * spread.abs()) * age * (1.0 - age)}
          r="4"
        />
      }
      else => {}
    }
    <text class.loud={note.sound is :blow(_)} x={@start.x} y={@start.y - 44.0 * age.sqrt()}>
      {voice.syllable(note.sound)}
    </text>
  </g>
}
