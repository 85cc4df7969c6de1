// What the tests of the page share.
import test_tabs { BrowserTab, css, open_tab, wait }
import ./note { Sound }
import ./speaker { Speaker }
import ./voice

pub data Cued { sound: Sound, place: Int, due: MonotonicTime }

// Keeps each sound that the page plays, its syllable, and how long it was put off for. Those that
// are played back are in `cued`, unless they've been called off.
pub data FakeSpeaker {
  sounds: List<Sound> = [],
  heard: List<Text> = [],
  delays: List<F64> = [],
  cued: List<Cued> = [],
  run_start: Int = 0,
}

pub FakeSpeaker is Speaker {
  fn wake(self) {}

  fn play(edit self, sound: Sound, delay_ms: F64) {
    @sounds.push(sound)
    @heard.push(voice.syllable(sound))
    @delays.push(delay_ms)
  }

  fn cue(edit self, sound: Sound, place: Int, delay_ms: Int) {
    @cued.push(Cued { sound, place, due: Clock.monotonic() + delay_ms * 1ms })
  }

  fn call_off(edit self, from: Int) {
    @cued = @cued[..@run_start] + @cued[@run_start..].filter(it => it.place < from)
    @run_start = @cued.size
  }
}

pub fn is_blow(syllable: Str) -> Bool { syllable is "tok" | "krak" | "tup" | "dumm" | "shlup" }

// Opens the page in that role, with the focus on the main pad.
pub fn playing(role: Str, frame_rate: Int? = none) -> BrowserTab {
  tab = open_tab("/")
  if frame_rate is some(rate) { tab.set_frame_rate(rate) }
  tab.press_in(role, "enter")
  tab.focus(css(".pad.main"))
  tab
}

// The three partners make a batch.
pub fn finish_batch(tab: BrowserTab) {
  tab.set_frame_rate(4)
  expect not tab.is_visible("Serve it")
  for label in ["Second pestle", "Just listen"] { tab.click(label) }
  wait(30s)
  expect advice_on(tab).contains("The fufu is ready.") and tab.is_visible("Serve it")
}

// Opens the page, and serves a finished batch by keyboard.
pub fn served() -> BrowserTab {
  tab = open_tab("/")
  finish_batch(tab)
  tab.press_in("Serve it", "enter")
  tab
}

// Presses Space that many times, and waits for `gap` after each.
pub fn keep_beat(tab: BrowserTab, count: Int, gap: Duration) {
  for _ in 0..count {
    tab.press("space")
    wait(gap)
  }
}

pub fn advice_on(tab: BrowserTab) -> Text { tab.texts(css(".advice"))[0] }

// The playback's place and the take's length, as in "0:02 / 1:25".
pub fn time_on(tab: BrowserTab) -> Text { tab.texts(css(".time"))[0] }

// Where an element is drawn, by a transform that begins "translate(X Y)".
pub fn position(tab: BrowserTab, selector: Str) -> (F64, F64) {
  transform = tab.attribute(css(selector), "transform") else panic("{selector} has no transform")
  numbers = transform.cut(')').0.replace("translate(", "").words().list().map(it => it.to_float())
  [some(x), some(y)] = numbers else panic("{transform} doesn't begin with a place")
  (x, y)
}

// The number in an attribute of the one element that matches, without any percent sign.
pub fn number(tab: BrowserTab, selector: Str, name: Str) -> F64 {
  text = tab.attribute(css(selector), name) else panic("{selector} has no {name}")
  text.replace("%", "").to_float() else panic("{text} isn't a number")
}
