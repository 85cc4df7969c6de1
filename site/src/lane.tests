import test_tabs { css, open_tab, wait }
import ./helpers { FakeSpeaker, keep_beat, number }
import ./speaker { Speaker }

with test_tabs, Speaker = FakeSpeaker {}

// The lane is six seconds wide, so 1% is 60 ms, and the present is at 75%. The picture may be up to
// a frame behind.
fn is_at(percent: F64, expected: F64) -> Bool { percent.is_near(expected, 0.4) }

test "the lane shows the tempo, the predicted gap, and the turn that's planned in it" {
  tab = open_tab("/")
  keep_beat(tab, 2, 600ms)
  expect tab.texts(css(".tempo span")) == ["Ama is listening for a beat"]
  keep_beat(tab, 1, 120ms)
  expect tab.texts(css(".tempo span")) == ["100 beats a minute", "Ama expects a gap of 0.60 s"]
  expect tab.count(css(".lane .blow")) == 3 and tab.count(css(".stay")) == 0
  expect is_at(number(tab, ".gap", "x"), 73.0) and is_at(number(tab, ".gap", "width"), 10.0)
  expect is_at(number(tab, ".planned", "cx"), 78.0) and is_at(number(tab, ".expected", "cx"), 83.0)

  wait(600ms)
  expect is_at(number(tab, ".stay.turn", "x"), 68.0) and number(tab, ".stay", "width") == 3.33
  wait(5s)
  expect tab.texts(css(".tempo span")) == ["Ama is listening for a beat"]
  expect tab.count(css(".lane :is(.blow, .stay, .gap)")) == 0
}

// One gap in the last four came 600 ms early, so Ama trusts 150 ms less of the next.
test "the band is shorter than the predicted gap after an early blow" {
  tab = open_tab("/")
  keep_beat(tab, 4, 1s)
  keep_beat(tab, 1, 400ms)
  keep_beat(tab, 1, 60ms)
  expect is_at(number(tab, ".gap", "width"), 14.17) and is_at(number(tab, ".expected", "cx"), 90.67)
}

test "a hand that lingers is one long bar, and a tap is a tick" {
  tab = open_tab("/")
  tab.click("I turn")
  tab.key_down("space")
  wait(1140ms)
  tab.key_up("space")
  tab.press("l")
  wait(600ms)
  expect is_at(number(tab, ".stay", "width"), 20.0) and is_at(number(tab, ".tap", "x1"), 65.0)
  expect tab.attribute(css(".stay"), "fill") == cast.Person.you.color
  expect tab.attribute(css(".lane .blow"), "fill") == cast.Person.ama.color
}

test "a pinch is a bar of its own kind, as long as a turn's" {
  tab = open_tab("/")
  tab.click("I turn")
  tab.press("t")
  wait(600ms)
  expect is_at(number(tab, ".stay.pinch", "x"), 65.0) and number(tab, ".stay", "width") == 3.33
}
