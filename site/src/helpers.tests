import test_tabs { BrowserTab, wait }
import ./note { Sound }
import ./speaker { Speaker }
import ./voice

// Keeps the syllable of each sound that the page plays.
pub data FakeSpeaker { heard: List<Text> = [] }

pub FakeSpeaker is Speaker {
  fn wake(self) {}
  fn play(edit self, sound: Sound, _delay_ms: F64) { @heard.push(voice.syllable(sound)) }
}

// Presses Space that many times, and waits for `gap` after each.
pub fn keep_beat(tab: BrowserTab, count: Int, gap: Duration) {
  for _ in 0..count {
    tab.press("space")
    wait(gap)
  }
}
