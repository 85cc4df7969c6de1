// Plays sounds through the browser's Web Audio.
import browser
import ./note { Sound }
import ./synth
import ./voice

pub port Speaker {
  // A browser allows sound only after a click or a key press, so each of those calls this.
  wake()
  play(sound: Sound, delay_ms: F64)

  // Lines up the note at that place in the take, which is due in about `delay_ms`.
  cue(sound: Sound, place: Int, delay_ms: Int)

  // Ends a run of cues, and takes back those from that place on.
  call_off(from: Int)
}

pub data WebSpeaker {}

pub WebSpeaker is Speaker {
  fn wake(self) { wake_output() }
  fn play(self, sound: Sound, delay_ms: F64) { send(sound, delay_ms) }
  fn cue(self, sound: Sound, place: Int, delay_ms: Int) { line_up(sound, place, delay_ms) }
  fn call_off(self, from: Int) { end_run(from) }
}

data Output { context: AudioContext, input: GainNode }

var output: Output? = none

// The latest note that was played before the sound had started.
var early_note: AudioBufferSourceNode? = none

fn wake_output() {
  if @output is none and window.supports("AudioContext") { @output = open_output() }
  if @output is some(output) and output.context.state != :running { resume(output.context) }
}

fn send(sound: Sound, delay_ms: F64) {
  claim before buffer_of(samples) { identical(samples, voice.samples(sound)) }

  Output { context, input } = @output else return

  // If the browser has interrupted the sound, notes would pile up and all be heard as it resumed.
  is_silent = context.state != :running
  if is_silent and context.current_time > 0.0 { return }

  // A finger plays as it goes down and starts the sound as it lifts, so one note may wait for that.
  if is_silent and @early_note is some(stale) { stale.stop() }
  start = context.current_time + delay_ms / 1000.0
  source = source_of(context, input, sound, voice.samples(sound))
  source.start(start)
  if is_silent { @early_note = source }
}

data Cued { place: Int, start: F64, source: AudioBufferSourceNode }

var cued: List<Cued> = []

// When the take began on the audio's own clock, which keeps a run of cues exactly in time.
var origin: F64? = none

// These are in seconds. The first cue of a run is put off a little, so that it isn't late.
const head_start = 0.02
const most_early = 0.1
const most_late = 0.5

fn line_up(sound: Sound, place: Int, delay_ms: Int) {
  claim before buffer_of(samples) { identical(samples, voice.samples(sound)) }

  Output { context, input } = @output else return
  source = source_of(context, input, sound, voice.samples(sound))
  now = context.current_time
  due = now + head_start + F64(delay_ms) / 1000.0
  var start = @origin.map(it => it + F64(place) / 1000.0) else due

  // The audio's clock stands still during an interruption, so notes would pile up.
  if start > due + most_late {
    end_run(0)
    start = due
  }

  // If it's the page that has stood still, the sound waits for the pictures.
  if start < max(now, due - most_early) { start = due }
  source.start(start)
  @origin = start - F64(place) / 1000.0
  @cued.retain(it => it.start > now - most_early)
  @cued.push(Cued { place, start, source })
}

fn end_run(from: Int) {
  for it in @cued {
    if it.place >= from { it.source.stop() }
  }

  @cued.clear()
  @origin = none
}

// The sound's samples, at its pitch and on its side, ready to be started.
pub fn source_of(
  context: BaseAudioContext,
  input: GainNode,
  sound: Sound,
  samples: [F32],
) -> AudioBufferSourceNode {
  source = AudioBufferSourceNode(context, buffer: buffer_of(samples), playback_rate: rate(sound))
  panner = StereoPannerNode(context, pan: pan(sound))
  source.connect(panner)
  panner.connect(input)
  source
}

action resume(context: AudioContext) {
  overlap if running

  // If the browser refuses, the next press asks again.
  await context.resume() catch _ {}
}

fn open_output() -> Output {
  context = AudioContext(latency_hint: :interactive)
  Output { context, input: open_courtyard(context) }
}

// Returns where sounds go in. They come out through a limiter, since several can fall together.
pub fn open_courtyard(context: BaseAudioContext) -> GainNode {
  input = GainNode(context, gain: 0.8)
  limiter = DynamicsCompressorNode(context, threshold: -6, knee: 4, ratio: 12, attack: 0.002)
  input.connect(limiter)
  add_echo(context, input, limiter, 0.047, -0.7)
  add_echo(context, input, limiter, 0.083, 0.7)
  limiter.connect(context.destination)
  input
}

// A faint, dull echo, as from a wall of the courtyard.
fn add_echo(context: BaseAudioContext, from: AudioNode, to: AudioNode, seconds: F64, side: F64) {
  delay = DelayNode(context, delay_time: seconds)
  wall = BiquadFilterNode(context, type: :bandpass, frequency: 900, q: 0.5)
  level = GainNode(context, gain: 0.12)
  panner = StereoPannerNode(context, pan: side)
  from.connect(delay)
  delay.connect(wall)
  wall.connect(level)
  level.connect(panner)
  panner.connect(to)
}

fn buffer_of(samples: [F32]) -> AudioBuffer {
  buffer = AudioBuffer(length: samples.size, sample_rate: synth.sample_rate)
  buffer.copy_to_channel(samples, 0)
  buffer
}

// The second pestle is the lighter one, so it's pitched a fourth higher.
fn rate(sound: Sound) -> F64 {
  if sound is :blow(blow) and blow.pestle == :second { 4.0 / 3.0 } else { 1.0 }
}

fn pan(sound: Sound) -> F64 {
  if sound is :blow(blow) { F64(blow.aim.x) / 250.0 } else { 0.3 }
}
