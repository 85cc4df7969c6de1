// Plays sounds through the browser's Web Audio.
import browser
import ./note { Sound }
import ./synth
import ./voice

pub port Speaker {
  // A browser allows sound only after a click or a key press, so each of those calls this.
  wake()
  play(sound: Sound, delay_ms: F64)
}

pub data WebSpeaker {}

pub WebSpeaker is Speaker {
  fn wake(self) { wake_output() }
  fn play(self, sound: Sound, delay_ms: F64) { send(sound, delay_ms) }
}

data Output { context: AudioContext, input: GainNode }

var output: Output? = none

// The latest note that was played before the sound had started.
var early_note: AudioBufferSourceNode? = none

fn wake_output() {
  if @output is none and window.supports("AudioContext") { @output = open_output() }
  if @output is some(output) and output.context.state != :running { resume(output.context) }
}

fn send(sound: Sound, delay_ms: F64) {
  claim before buffer_of(samples) { identical(samples, voice.samples(sound)) }

  Output { context, input } = @output else return

  // If the browser has interrupted the sound, notes would pile up and all be heard as it resumed.
  is_silent = context.state != :running
  if is_silent and context.current_time > 0.0 { return }

  // A finger plays as it goes down and starts the sound as it lifts, so one note may wait for that.
  if is_silent and @early_note is some(stale) { stale.stop() }
  start = context.current_time + delay_ms / 1000.0
  buffer = buffer_of(voice.samples(sound))
  source = AudioBufferSourceNode(context, buffer: buffer, playback_rate: rate(sound))
  panner = StereoPannerNode(context, pan: pan(sound))
  source.connect(panner)
  panner.connect(input)
  source.start(start)
  if is_silent { @early_note = source }
}

action resume(context: AudioContext) {
  overlap if running

  // If the browser refuses, the next press asks again.
  await context.resume() catch _ {}
}

// Sounds reach the loudspeaker through a limiter, since several can fall together.
fn open_output() -> Output {
  context = AudioContext(latency_hint: :interactive)
  input = GainNode(context, gain: 0.8)
  limiter = DynamicsCompressorNode(context, threshold: -6, knee: 4, ratio: 12, attack: 0.002)
  input.connect(limiter)
  add_echo(context, input, limiter, 0.047, -0.7)
  add_echo(context, input, limiter, 0.083, 0.7)
  limiter.connect(context.destination)
  Output { context, input }
}

// A faint, dull echo, as from a wall of the courtyard.
fn add_echo(context: AudioContext, from: AudioNode, to: AudioNode, seconds: F64, side: F64) {
  delay = DelayNode(context, delay_time: seconds)
  wall = BiquadFilterNode(context, type: :bandpass, frequency: 900, q: 0.5)
  level = GainNode(context, gain: 0.12)
  panner = StereoPannerNode(context, pan: side)
  from.connect(delay)
  delay.connect(wall)
  wall.connect(level)
  level.connect(panner)
  panner.connect(to)
}

fn buffer_of(samples: [F32]) -> AudioBuffer {
  buffer = AudioBuffer(length: samples.size, sample_rate: synth.sample_rate)
  buffer.copy_to_channel(samples, 0)
  buffer
}

// The second pestle is the lighter one, so it's pitched a fourth higher.
fn rate(sound: Sound) -> F64 {
  if sound is :blow(blow) and blow.pestle == :second { 4.0 / 3.0 } else { 1.0 }
}

fn pan(sound: Sound) -> F64 {
  if sound is :blow(blow) { F64(blow.aim.x) / 250.0 } else { 0.3 }
}
