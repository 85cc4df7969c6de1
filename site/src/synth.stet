// Makes samples from layers of ringing tones and filtered noise. Times are in milliseconds.
import math { pi, tau }

pub const sample_rate = 44_100.0

// Noise is filtered to a band round its pitch.
pub type Wave = tone | noise

pub data Layer {
  wave: Wave,
  hertz: F64,
  gain: F64,

  // The time in which it fades to about a third.
  decay: F64,
  delay: F64 = 0.0,
  attack: F64 = 0.4,

  // The pitch begins at this multiple of `hertz`, and settles over `glide`.
  bend: F64 = 1.0,
  glide: F64 = 20.0,
}

// After this many decays, a layer is too quiet to hear.
const decays_to_silence = 6.5

fn samples_in(ms: F64) -> Size { (ms * sample_rate / 1000.0).to_int_clamped(0, 1_000_000) }

// What to multiply by at each sample, so as to fall to about a third in that time.
fn fading(ms: F64) -> F64 { (-1000.0 / (ms * sample_rate)).exp() }

fn Layer.end(self) -> Size { samples_in(@delay + @decay * decays_to_silence) }

// The same layers always give the same samples, each between -1 and 1.
pub fn render(layers: [Layer]) -> List<F32> {
  var mix = List.filled(layers.map(layer => layer.end()).max() else 1, 0.0)
  for i, layer in layers {
    if layer.gain > 0.0 { layer.add_to(edit mix, 1 + 7919 * i) }
  }

  // Loud peaks are rounded off, which sounds warm where clipping would crackle.
  mix.map(sample => F32(sample / (1.0 + sample * sample).sqrt()))
}

fn Layer.add_to(self, edit mix: List<F64>, seed: Int) {
  (decay, attack, glide) = (fading(@decay), fading(@attack), fading(@glide))
  var noise = Noise { seed }
  var level = @gain, unopened = 1.0, bend = @bend - 1.0, phase = 0.0
  for i in samples_in(@delay)..@end() {
    step = tau * @hertz * (1.0 + bend) / sample_rate
    phase += step
    wave = if @wave == :tone { phase.sin() } else { noise.next(min(step, pi / 3.0)) }
    mix[i] += wave * level * (1.0 - unopened)
    level *= decay
    unopened *= attack
    bend *= glide
  }
}

// White noise from Park and Miller's generator, through a state-variable filter.
type Noise { seed: Int, low: F64 = 0.0, band: F64 = 0.0 }

// `step` is the middle of the band, in radians a sample.
fn Noise.next(edit self, step: F64) -> F64 {
  @seed = @seed * 16_807 % 2_147_483_647
  white = F64(@seed) / 1_073_741_823.5 - 1.0
  @low += step * @band
  @band += step * (white - @low - 0.6 * @band)

  // A lower band lets less of the noise through, so it's turned up to match.
  @band / step.sqrt()
}
