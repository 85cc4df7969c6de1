// Draws the samples that a blow is heard as.
import ./mortar { Blow }
import ./voice

// The picture shows the first third of a second, in columns of about 1.6 ms.
const columns = 200
const samples_a_column = 72

pub view Waveform(blow: Blow?) {
  live path = outline(blow.map(it => voice.samples(:blow(it))) else [])

  <svg
    class="waveform"
    viewBox="0 -100 {columns} 200"
    preserveAspectRatio="none"
    aria-hidden="true"
  >
    <path d={@path}/>
  </svg>
}

// The outline goes along the highest sample of each column, and back along the lowest.
fn outline(samples: [F32]) -> Text {
  pieces = List.filled_by(columns, i => i * samples_a_column)
  highs = pieces.map(from => height(column(samples, from).max()))
  lows = pieces.map(from => height(column(samples, from).min()))
  var path = "M"
  for x, y in highs { path.add(" {x},{y}") }
  for x, y in reverse lows { path.add(" {x},{y}") }
  path + " Z"
}

fn column(samples: [F32], from: Int) -> [F32] {
  samples[min(from, samples.size)..min(from + samples_a_column, samples.size)]
}

// Past the end of a sound there's silence.
fn height(sample: F32?) -> Int {
  (F64(sample else 0.0) * -100.0).round().to_int_clamped(-100, 100)
}
