// What each sound is made of. A blow's sound is worked out from the feel of the portions that it
// hit, and from nothing else.
import ./mortar { Blow, Move }
import ./note { Sound }
import ./portion { Feel, Percent }
import ./synth { Layer }

pub fn samples(sound: Sound) -> List<F32> { synth.render(layers(sound)) }

// Blows that feel the same have the same samples, wherever they land and whoever strikes.
pub proof fn only_feel_is_heard(one: Blow, other: Blow) {
  require one.feel == other.feel
  claim identical(samples(:blow(one)), samples(:blow(other)))
}

fn layers(sound: Sound) -> List<Layer> {
  match sound {
    :blow(blow) => blow_layers(blow.feel)
    :hand(move, feel) => hand_layers(move, feel)
    :tap => rim_tap()
  }
}

fn share(percent: Percent) -> F64 { F64(percent) / 100.0 }

fn blow_layers(feel: Feel) -> List<Layer> {
  cover = 1.0 - share(feel.wood)
  lumps = share(feel.lumps)
  softness = 0.45 * (1.0 - lumps) + 0.55 * share(feel.stretch)

  // Hard lumps pass some of the blow on to the wood beneath them.
  knock(share(feel.wood) + 0.6 * cover * lumps, cover)
    + crunch(cover * lumps)
    + thump(cover, softness)
    + rebound(cover * share(feel.stretch))
    + squelch(cover * share(feel.water))
}

// The mortar rings at a few pitches, and for less long when there's dough to damp it.
fn knock(strength: F64, cover: F64) -> List<Layer> {
  ring = 1.0 - 0.5 * cover
  [
    Layer { wave: :tone, hertz: 196.0, gain: 0.3 * strength, decay: 40.0 * ring },
    Layer { wave: :tone, hertz: 415.0, gain: 0.7 * strength, decay: 42.0 * ring },
    Layer { wave: :tone, hertz: 702.0, gain: 0.5 * strength, decay: 26.0 * ring },
    Layer { wave: :tone, hertz: 1165.0, gain: 0.3 * strength, decay: 14.0 * ring },
    Layer { wave: :noise, hertz: 2300.0, gain: 0.6 * strength, decay: 4.0 },
  ]
}

// Lumps burst one after another as the pestle sinks through them.
fn crunch(strength: F64) -> List<Layer> {
  bursts = [(3.0, 1500.0), (13.0, 950.0), (21.0, 1900.0), (36.0, 1200.0), (54.0, 800.0)]
  bursts.map(((delay, hertz)) => {
    Layer { wave: :noise, hertz, gain: strength * (0.6 - delay / 130.0), decay: 6.0, delay }
  })
}

// Softer dough thumps lower and for longer. Its overtone carries it on a small loudspeaker.
fn thump(cover: F64, softness: F64) -> List<Layer> {
  body = Layer {
    wave: :tone,
    hertz: 150.0 - 88.0 * softness,
    gain: cover * (0.4 + 0.8 * softness),
    decay: 28.0 + 92.0 * softness,
    attack: 0.6 + 2.4 * softness,
    bend: 1.4 + 1.1 * softness,
    glide: 24.0,
  }

  [
    body,
    Layer { ..body, hertz: body.hertz * 2.4, gain: body.gain * 0.4, decay: body.decay * 0.5 },
    Layer { wave: :noise, hertz: 620.0 - 320.0 * softness, gain: 0.45 * cover, decay: 16.0 },
  ]
}

// Elastic dough clings to the pestle as it lifts, and lets go with a rising note.
fn rebound(strength: F64) -> List<Layer> {
  [
    Layer {
      wave: :tone,
      hertz: 190.0,
      gain: 0.5 * strength * strength,
      decay: 45.0,
      delay: 85.0,
      attack: 30.0,
      bend: 0.4,
      glide: 70.0,
    },
  ]
}

fn squelch(strength: F64) -> List<Layer> {
  gain = 1.1 * strength * strength
  [
    Layer { wave: :noise, hertz: 2600.0, gain, decay: 42.0, attack: 9.0, bend: 0.25, glide: 55.0 },
    droplet(28.0, 760.0, 0.5 * gain),
  ]
}

// A bubble's pitch rises as it nears the surface.
fn droplet(delay: F64, hertz: F64, gain: F64) -> Layer {
  Layer { wave: :tone, hertz, gain, decay: 14.0, delay, attack: 1.5, bend: 0.55, glide: 16.0 }
}

fn hand_layers(move: Move, feel: Feel) -> List<Layer> {
  match move {
    :turn => slap(feel, 1.0, 0.0)
      + [Layer { wave: :noise, hertz: 520.0, gain: 0.22, decay: 32.0, delay: 55.0, attack: 40.0 }]
    :quick_turn => slap(feel, 1.3, 0.0) + slap(feel, 1.55, 38.0)
    :splash => [
      Layer { wave: :noise, hertz: 3600.0, gain: 0.3, decay: 55.0, attack: 5.0, bend: 0.5 },
      droplet(12.0, 1250.0, 0.3),
      droplet(55.0, 1900.0, 0.22),
      droplet(98.0, 1520.0, 0.18),
      droplet(160.0, 2350.0, 0.1),
    ]
    // Two fingers close on the dough, and it comes away with a small, rising pop.
    :pinch => [
      Layer { wave: :noise, hertz: 1400.0, gain: 0.07, decay: 12.0, attack: 4.0 },
      Layer { wave: :tone, hertz: 620.0, gain: 0.32, decay: 20.0, attack: 3.0, bend: 0.6 },
    ]
  }
}

// A palm only rustles on dry chunks, but it smacks on smooth, wet dough.
fn slap(feel: Feel, pitch: F64, delay: F64) -> List<Layer> {
  smooth = 1.0 - share(feel.lumps)
  smack = (0.35 + 0.3 * smooth + 0.4 * share(feel.water)) / pitch
  [
    Layer {
      wave: :noise,
      hertz: (1900.0 - 700.0 * smooth) * pitch,
      gain: smack,
      decay: 11.0,
      delay,
    },
    Layer {
      wave: :tone,
      hertz: (330.0 - share(feel.stretch) * 90.0) * pitch,
      gain: 0.15 + 0.3 * smooth,
      decay: 17.0,
      delay,
      bend: 1.5,
      glide: 8.0,
    },
  ]
}

fn rim_tap() -> List<Layer> {
  [
    Layer { wave: :tone, hertz: 932.0, gain: 0.4, decay: 22.0 },
    Layer { wave: :tone, hertz: 1570.0, gain: 0.25, decay: 13.0 },
    Layer { wave: :tone, hertz: 2640.0, gain: 0.12, decay: 7.0 },
    Layer { wave: :noise, hertz: 4200.0, gain: 0.25, decay: 2.0 },
  ]
}

// The sound, as someone would say it.
pub fn syllable(sound: Sound) -> Str {
  match sound {
    :blow(blow) => blow_syllable(blow.feel)
    :hand(:turn, _) => "pa"
    :hand(:quick_turn, _) => "pata"
    :hand(:splash, _) => "plish"
    :hand(:pinch, _) => "nip"
    :tap => "tik"
  }
}

fn blow_syllable(feel: Feel) -> Str {
  if feel.wood > 60 { return "tok" }
  if feel.water > 65 { return "shlup" }
  if feel.lumps > 50 { return "krak" }
  if feel.stretch < 60 { "tup" } else { "dumm" }
}
