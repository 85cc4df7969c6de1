import math
import ./point

const bare = Feel { portions: 0, wood: 100, lumps: 0, water: 0, stretch: 0 }
const chunks = Feel { portions: 8, wood: 0, lumps: 100, water: 30, stretch: 0 }
const mash = Feel { portions: 8, wood: 0, lumps: 20, water: 30, stretch: 15 }
const fufu = Feel { portions: 12, wood: 0, lumps: 0, water: 30, stretch: 100 }

fn blow(feel: Feel) -> Sound {
  :blow(mortar.Blow { pestle: :first, aim: point.middle, feel })
}

fn energy(wave: [F32]) -> F64 { math.sum_of(wave, sample => F64(sample) * F64(sample)) }

fn peak(sound: Sound) -> F32 {
  samples(sound).map(it => it.abs()).max() else panic("it's empty")
}

// The root mean square of the frequencies in a sound, in hertz.
fn brightness(sound: Sound) -> F64 {
  wave = samples(sound)
  slopes = List.filled_by(wave.size - 1, i => wave[i + 1] - wave[i])
  (energy(slopes) / energy(wave)).sqrt() * synth.sample_rate / math.tau
}

// The share of a sound's energy that comes after its first 50 ms.
fn sustain(sound: Sound) -> F64 {
  wave = samples(sound)
  energy(wave[2205..]) / energy(wave)
}

test "a blow gets deeper and longer as the dough comes together" {
  expect brightness(blow(chunks)) > 1.5 * brightness(blow(mash))
  expect brightness(blow(mash)) > 1.5 * brightness(blow(fufu))
  expect brightness(blow(fufu)) < 200.0
  expect sustain(blow(chunks)) < sustain(blow(mash)) < sustain(blow(fufu))
}

test "bare wood, lumps and water can each be heard" {
  plain = brightness(blow(fufu))
  expect brightness(blow(Feel { ..fufu, portions: 3, wood: 63 })) > 1.5 * plain
  expect brightness(blow(Feel { ..fufu, lumps: 60 })) > 1.5 * plain
  expect brightness(blow(Feel { ..fufu, water: 95 })) > 1.5 * plain
  expect brightness(blow(bare)) > 450.0 and sustain(blow(bare)) < 0.15
}

test "blows on the same portions sound the same, wherever they land and whoever strikes" {
  other = mortar.Blow { pestle: :second, aim: point.Point { x: 90, y: -20 }, feel: mash }
  expect samples(:blow(other)) == samples(blow(mash))
}

fn expect_clean(sound: Sound) {
  wave = samples(sound)
  expect wave.all(sample => sample.abs() < 1.0) and wave.any(sample => sample.abs() > 0.2)
  expect wave[0] == 0.0 and wave[wave.size - 1].abs() < 0.005
  expect F64(wave.size) < synth.sample_rate
}

test "at every extreme of the dough, a sound can be heard, doesn't clip, and fades out" {
  (wood, lumps) = (each(0, 50, 100), each(0, 100))
  feel = Feel { portions: 4, wood, lumps, water: each(0, 100), stretch: each(0, 100) }
  expect_clean(blow(feel))
  for move in Move.all { expect_clean(:hand(move, feel)) }
  expect_clean(:tap)
}

test "a pinch is softer than any other move, and has its own syllable" {
  feel = each(chunks, mash, fufu)
  for other in [Move.turn, :quick_turn, :splash] {
    expect peak(:hand(:pinch, feel)) < peak(:hand(other, feel))
  }

  expect syllable(:hand(:pinch, feel)) == "nip"
}

test "each kind of blow has its own syllable" {
  feels = [bare, chunks, mash, fufu, Feel { ..fufu, water: 90 }]
  expect feels.map(feel => Text(syllable(blow(feel)))) == ["tok", "krak", "tup", "dumm", "shlup"]
}
