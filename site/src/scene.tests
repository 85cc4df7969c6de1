import test_tabs { css, open_tab, wait }
import ./helpers { FakeSpeaker, position }
import ./speaker { Speaker }

with test_tabs, Speaker = FakeSpeaker {}

test "the people are named by their roles" {
  tab = open_tab("/")
  expect tab.texts(css(".name-tag")) == ["You", "Ama"]
  tab.click("I turn")
  expect tab.texts(css(".name-tag")) == ["Ama", "You"] and tab.count(css(".pestle")) == 1
  tab.click("Just listen")
  tab.click("Second pestle")
  expect tab.texts(css(".name-tag")) == ["Esi", "Ama", "Kofi"] and tab.count(css(".pestle")) == 2
}

test "the pestle lands where it's aimed, its sound is written in the air, and it's lifted again" {
  tab = open_tab("/")
  expect position(tab, ".pestle") == (424.0, 260.0)
  for key in ["right", "down", "space"] { tab.press(key) }

  // That's 30 mm across and 30 mm in from (450, 368).
  expect position(tab, ".pestle") == (468.6, 376.7)
  expect tab.texts(css(".echo")) == Speaker.heard and Speaker.heard.size == 1
  wait(1s)
  expect position(tab, ".pestle") == (424.0, 260.0) and tab.count(css(".echo")) == 0
}

test "the pestle stays up while the hand is drawn in the dough" {
  tab = open_tab("/")
  tab.click("I turn")
  expect position(tab, ".palm") == (572.0, 338.0)
  tab.key_down("space")
  for _ in 0..20 {
    wait(100ms)
    expect position(tab, ".palm").0 <= 500.0
    expect position(tab, ".pestle") == (424.0, 260.0)
  }

  tab.key_up("space")
  wait(100ms)
  expect position(tab, ".palm") == (572.0, 338.0) and position(tab, ".pestle") != (424.0, 260.0)
}

test "a pinch is taken from the dough, carried to the mouth and eaten" {
  tab = open_tab("/")
  tab.click("I turn")
  tab.press("t")
  wait(100ms)
  expect position(tab, ".palm") == (496.0, 364.0) and tab.count(css(".morsel")) == 0
  expect tab.texts(css(".echo")) == ["nip"]
  wait(320ms)
  expect position(tab, ".palm") == (611.0, 305.0) and position(tab, ".morsel") == (611.0, 305.0)
  wait(300ms)
  expect position(tab, ".palm") == (572.0, 338.0) and tab.count(css(".morsel")) == 0
}
