import test_tabs { BrowserTab, css, wait }
import ./note { Sound }
import ./speaker { Speaker }
import ./voice

pub data Cued { sound: Sound, place: Int, due: MonotonicTime }

// Keeps each sound that the page plays, its syllable, and how long it was put off for. Those that
// are played back are in `cued`, unless they've been called off.
pub data FakeSpeaker {
  sounds: List<Sound> = [],
  heard: List<Text> = [],
  delays: List<F64> = [],
  cued: List<Cued> = [],
  run_start: Int = 0,
}

pub FakeSpeaker is Speaker {
  fn wake(self) {}

  fn play(edit self, sound: Sound, delay_ms: F64) {
    @sounds.push(sound)
    @heard.push(voice.syllable(sound))
    @delays.push(delay_ms)
  }

  fn cue(edit self, sound: Sound, place: Int, delay_ms: Int) {
    @cued.push(Cued { sound, place, due: Clock.monotonic() + delay_ms * 1ms })
  }

  fn call_off(edit self, from: Int) {
    @cued = @cued[..@run_start] + @cued[@run_start..].filter(it => it.place < from)
    @run_start = @cued.size
  }
}

pub fn is_blow(syllable: Str) -> Bool { syllable is "tok" | "krak" | "tup" | "dumm" | "shlup" }

// Presses Space that many times, and waits for `gap` after each.
pub fn keep_beat(tab: BrowserTab, count: Int, gap: Duration) {
  for _ in 0..count {
    tab.press("space")
    wait(gap)
  }
}

// The number in an attribute of the one element that matches, without any percent sign.
pub fn number(tab: BrowserTab, selector: Str, name: Str) -> F64 {
  text = tab.attribute(css(selector), name) else panic("{selector} has no {name}")
  text.replace("%", "").to_float() else panic("{text} isn't a number")
}
