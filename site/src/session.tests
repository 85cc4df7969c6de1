// What a player who's turning hears and reads, as she plays through the keys.
import test_tabs { BrowserTab, open_tab, wait }
import ./helpers { FakeSpeaker, is_blow, keep_beat }
import ./speaker { Speaker }

with test_tabs, Speaker = FakeSpeaker {}

fn turning() -> BrowserTab {
  tab = open_tab("/")
  tab.set_frame_rate(20)
  tab.press_in("I turn", "enter")
  tab.focus("Turn")
  tab
}

fn blows_so_far() -> Int { Speaker.heard.count(it => is_blow(it)) }

test "a pestle that was held lands once, and Ama keeps the beat after the next" {
  tab = turning()
  keep_beat(tab, 4, 800ms)
  tab.key_down("space")
  wait(1s)
  expect blows_so_far() == 4
  tab.key_up("space")
  wait(500ms)
  expect blows_so_far() == 5
  wait(450ms)
  expect blows_so_far() == 5
  wait(100ms)
  expect blows_so_far() == 6
}

test "turns that are slower than Ama's easy pulse get one blow each" {
  tab = turning()
  for turns in 1..=8 {
    keep_beat(tab, 1, 1s)
    expect blows_so_far() == turns
  }
}
