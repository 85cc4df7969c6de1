// What a player who's turning hears and reads, as she plays through the keys.
import test_tabs { BrowserTab, css, wait }
import ./helpers { FakeSpeaker, advice_on, is_blow, keep_beat, playing }
import ./speaker { Speaker }

with test_tabs, Speaker = FakeSpeaker {}

fn blows_so_far() -> Int { Speaker.heard.count(it => is_blow(it)) }

test "a pestle that was held lands once, and Ama keeps the beat after the next" {
  tab = playing("I turn", frame_rate: 20)
  keep_beat(tab, 4, 800ms)
  tab.key_down("space")
  wait(1s)
  expect blows_so_far() == 4
  tab.key_up("space")
  wait(500ms)
  expect blows_so_far() == 5
  wait(450ms)
  expect blows_so_far() == 5
  wait(100ms)
  expect blows_so_far() == 6
}

test "a hand that Space keeps in stays there when the mouse slides off Splash onto the picture" {
  tab = playing("I turn", frame_rate: 20)
  tab.key_down("space")
  tab.point_at("Splash", 20.0, 20.0)
  tab.pointer_down()
  tab.point_at(css(".scene"), 450.0, 200.0)
  tab.pointer_up()
  wait(1s)
  expect Speaker.heard == ["pa", "plish"]
}

type Device = keyboard | mouse | finger

// Each device can hold the main pad, and a mouse or a finger can hold the picture too.
const holds: List<(Device, Text)> = [
  (:keyboard, ""), (:mouse, ".pad.main"), (:mouse, ".scene"), (:finger, ".pad.main"),
  (:finger, ".scene"),
]

fn hold(tab: BrowserTab, device: Device, target: Str, finger: Int) {
  // The picture's left edge is at 205.
  (x, y) = (220.0 + 40.0 * F64(finger), 40.0)
  match device {
    :keyboard => tab.key_down("space")
    :mouse => {
      tab.point_at(css(target), x, y)
      tab.pointer_down()
    }
    :finger => tab.finger_down(css(target), x, y, finger: finger)
  }
}

fn let_go(tab: BrowserTab, device: Device, finger: Int) {
  match device {
    :keyboard => tab.key_up("space")
    :mouse => tab.pointer_up()
    :finger => tab.finger_up(finger: finger)
  }
}

// Whether no blow lands until that device lets go, and then one does.
fn is_kept_in_by(tab: BrowserTab, device: Device) -> Bool {
  before = blows_so_far()
  wait(600ms)
  was_held = blows_so_far() == before and tab.count(css(".pad.down")) == 1
  let_go(tab, device, 1)
  wait(400ms)
  is_freed = blows_so_far() == before + 1 and tab.count(css(".pad.down")) == 0
  tab.press_in("Start over", "enter")
  tab.focus("Turn")
  wait(200ms)
  was_held and is_freed
}

test "however the hand is kept in, it stays whatever else is pressed and let go" {
  set_time_limit(180s)
  (device, target) = holds[each(0..holds.size)]
  tab = playing("I turn", frame_rate: 5)
  for (other, others_target) in holds {
    if other == device and device != :finger { continue }
    hold(tab, device, target, 1)
    hold(tab, other, others_target, 2)
    let_go(tab, other, 2)
    expect is_kept_in_by(tab, device)
  }

  hold(tab, device, target, 1)
  tab.press_in("Turn", "enter")
  if device != :mouse { tab.right_click(css(".scene")) }
  if device != :keyboard { tab.press_in("I turn", "space") }
  expect is_kept_in_by(tab, device)
}

test "turns that are slower than Ama's easy pulse get one blow each" {
  tab = playing("I turn", frame_rate: 20)
  for turns in 1..=8 {
    keep_beat(tab, 1, 1s)
    expect blows_so_far() == turns
  }
}

fn tempo(tab: BrowserTab) -> List<Text> { tab.texts(css(".tempo span")) }

const at_75: List<Text> = ["75 beats a minute", "Ama expects a gap of 0.80 s"]
const at_100: List<Text> = ["100 beats a minute", "Ama expects a gap of 0.60 s"]

test "a fill in each bar leaves the tempo as it was, and every gap has its blow" {
  set_time_limit(120s)
  (key, syllable) = each(("j", "pata"), ("k", "plish"))
  tab = playing("I turn", frame_rate: 20)
  for turns in 1..=16 {
    tab.press("space")
    for quarter in 1..=4 {
      wait(200ms)
      if turns % 4 == 0 and quarter == 3 { tab.press(key) }
      if turns >= 3 { expect tempo(tab) == at_75 }
      expect not advice_on(tab).contains("no room")
    }

    expect blows_so_far() == turns
  }

  expect Speaker.heard.count(it => it == syllable) == 4
}

test "a fill that meets the pestle waits for it, and leaves the tempo as it was" {
  set_time_limit(120s)
  tab = playing("I turn", frame_rate: 20)
  for bar in 1..=8 {
    for turns in 1..=3 {
      keep_beat(tab, 1, 600ms)
      expect blows_so_far() == 4 * (bar - 1) + turns
    }

    keep_beat(tab, 1, 300ms)
    tab.press("j")
    wait(300ms)
  }

  expect Speaker.heard.count(it => it == "pata") == 8 and tempo(tab) == at_100
}

test "a splash in place of a turn is that beat" {
  set_time_limit(120s)
  tab = playing("I turn", frame_rate: 20)
  for beats in 1..=16 {
    tab.press(if beats % 4 == 0 { "k" } else { "space" })
    wait(800ms)
    expect blows_so_far() == beats
    if beats >= 3 { expect tempo(tab) == at_75 }
  }
}

test "quick turns alone keep a beat" {
  tab = playing("I turn", frame_rate: 20)
  for beats in 1..=12 {
    tab.press("j")
    wait(600ms)
    expect blows_so_far() == beats
  }

  expect tempo(tab) == at_100
}
