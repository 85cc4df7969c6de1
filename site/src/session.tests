// What a player who's turning hears and reads, as she plays through the keys.
import test_tabs { BrowserTab, css, open_tab, wait }
import ./helpers { FakeSpeaker, is_blow, keep_beat }
import ./speaker { Speaker }

with test_tabs, Speaker = FakeSpeaker {}

fn turning() -> BrowserTab {
  tab = open_tab("/")
  tab.set_frame_rate(20)
  tab.press_in("I turn", "enter")
  tab.focus("Turn")
  tab
}

fn blows_so_far() -> Int { Speaker.heard.count(it => is_blow(it)) }

test "a pestle that was held lands once, and Ama keeps the beat after the next" {
  tab = turning()
  keep_beat(tab, 4, 800ms)
  tab.key_down("space")
  wait(1s)
  expect blows_so_far() == 4
  tab.key_up("space")
  wait(500ms)
  expect blows_so_far() == 5
  wait(450ms)
  expect blows_so_far() == 5
  wait(100ms)
  expect blows_so_far() == 6
}

test "a hand that Space keeps in stays there when the mouse slides off Splash onto the picture" {
  tab = turning()
  tab.key_down("space")
  tab.point_at("Splash", 20.0, 20.0)
  tab.pointer_down()
  tab.point_at(css(".scene"), 450.0, 200.0)
  tab.pointer_up()
  wait(1s)
  expect Speaker.heard == ["pa", "plish"]
}

test "turns that are slower than Ama's easy pulse get one blow each" {
  tab = turning()
  for turns in 1..=8 {
    keep_beat(tab, 1, 1s)
    expect blows_so_far() == turns
  }
}

fn tempo(tab: BrowserTab) -> List<Text> { tab.texts(css(".tempo span")) }

const at_75: List<Text> = ["75 beats a minute", "Ama expects a gap of 0.80 s"]
const at_100: List<Text> = ["100 beats a minute", "Ama expects a gap of 0.60 s"]

test "a fill in each bar leaves the tempo as it was, and every gap has its blow" {
  set_time_limit(120s)
  (key, syllable) = each(("j", "pata"), ("k", "plish"))
  tab = turning()
  for turns in 1..=16 {
    tab.press("space")
    for quarter in 1..=4 {
      wait(200ms)
      if turns % 4 == 0 and quarter == 3 { tab.press(key) }
      if turns >= 3 { expect tempo(tab) == at_75 }
      expect not tab.has_text(css(".advice"), "no room")
    }

    expect blows_so_far() == turns
  }

  expect Speaker.heard.count(it => it == syllable) == 4
}

test "a fill that meets the pestle waits for it, and leaves the tempo as it was" {
  set_time_limit(120s)
  tab = turning()
  for bar in 1..=8 {
    for turns in 1..=3 {
      keep_beat(tab, 1, 600ms)
      expect blows_so_far() == 4 * (bar - 1) + turns
    }

    keep_beat(tab, 1, 300ms)
    tab.press("j")
    wait(300ms)
  }

  expect Speaker.heard.count(it => it == "pata") == 8 and tempo(tab) == at_100
}

test "a splash in place of a turn is that beat" {
  set_time_limit(120s)
  tab = turning()
  for beats in 1..=16 {
    tab.press(if beats % 4 == 0 { "k" } else { "space" })
    wait(800ms)
    expect blows_so_far() == beats
    if beats >= 3 { expect tempo(tab) == at_75 }
  }
}

test "quick turns alone keep a beat" {
  tab = turning()
  for beats in 1..=12 {
    tab.press("j")
    wait(600ms)
    expect blows_so_far() == beats
  }

  expect tempo(tab) == at_100
}
