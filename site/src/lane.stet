// The rhythm, sliding from right to left: what has been played, and what the partner expects.
import ./cast
import ./mortar { Reach }
import ./note { Note, Part }
import ./partner { Cue }
import ./rhythm { Forecast }
import ./score { remembered_ms }
import ./session

const ahead_ms = 1500
const pestle_row = 20
const hand_row = 52

live now = session.duet.now
live rhythm = session.duet.rhythm
live forecast = @rhythm.current(@now)

// Lengths are percentages of the lane's width, so that it keeps its height on a narrow screen.
fn length(ms: Int) -> Text {
  "{(F64(ms) * 100.0 / F64(remembered_ms + ahead_ms)).to_fixed(2)}%"
}

fn place(time: Int) -> Text { length(time - @now + remembered_ms) }

fn color(part: Part) -> Literal { cast.person(session.role, part).color }

pub view Lane() {
  <section class="lane" aria-label="The rhythm">
    <p class="tempo">
      if @forecast is some(it) and @rhythm.beats_a_minute() is some(tempo) {
        <span>"{tempo} beats a minute"</span>
        <span>"Ama expects a gap of {(F64(it.gap) / 1000.0).to_fixed(2)} s"</span>
      } else {
        <span>"Ama is listening for a beat"</span>
      }
    </p>
    <div class="rows" aria-hidden="true"><span>"Pestle"</span><span>"Hand"</span></div>
    <svg
      role="img"
      aria-label="Blows and turns, from a few seconds ago to the next that's expected"
    >
      for row in [pestle_row, hand_row] { <line class="staff" x2="100%" y1={row} y2={row}/> }
      if @forecast is some(it) { <Expectation forecast={it}/> }
      for i, cue in session.duet.plan key i { <Planned cue={cue}/> }
      for reach in session.score.stays key reach.since { <Stay reach={reach}/> }
      for entry in session.score.entries { <Played note={entry.note}/> }
      <line class="now" x1={length(remembered_ms)} x2={length(remembered_ms)} y2="100%"/>
    </svg>
  </section>
}

// The band is the part of the gap that the partner trusts, and the ring is the beat that ends it.
view Expectation(forecast: Forecast) {
  live is_turning = session.role == :turner

  <rect
    class="gap"
    x={place(forecast.from)}
    width={length(max(forecast.earliest() - forecast.from, 0))}
    height="100%"
  />
  <circle
    class="expected"
    cx={place(forecast.expected())}
    cy={if @is_turning { hand_row } else { pestle_row }}
    r="10"
    stroke={color(if @is_turning { :turner } else { :pounder })}
  />
}

view Planned(cue: Cue) {
  match cue.act {
    :blow(which) => <circle
      class="planned"
      cx={place(cue.at)}
      cy={pestle_row}
      r="4"
      fill={color(note.part_with(which))}
    />
    else => <circle class="planned" cx={place(cue.at)} cy={hand_row} r="4" fill={color(:turner)}/>
  }
}

view Stay(reach: Reach) {
  <rect
    class="stay {reach.move.name}"
    x={place(reach.since)}
    y={hand_row - 8}
    width={length(reach.until - reach.since)}
    height="16"
    rx="5"
    fill={color(:turner)}
  />
}

// A blow is drawn larger for each portion that it hit. A hand's note is shown by its stay.
view Played(note: Note) {
  live x = place(note.at)

  match note.sound {
    :blow(blow) => <circle
      class="blow"
      cx={@x}
      cy={pestle_row}
      r={4.0 + F64(min(blow.feel.portions, 16)) / 2.0}
      fill={color(note.part)}
    />
    :tap => <line
      class="tap"
      x1={@x}
      x2={@x}
      y1={hand_row - 10}
      y2={hand_row + 10}
      stroke={color(note.part)}
    />
    :hand(_, _) => {}
  }
}
