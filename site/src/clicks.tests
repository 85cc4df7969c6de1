// What a click does and doesn't do, beside the keys. The numbered cases are the owner's.
import test_tabs { BrowserTab, css, open_tab, wait }
import ./helpers { FakeSpeaker, is_blow, keep_beat }
import ./speaker { Speaker }

with test_tabs, Speaker = FakeSpeaker {}

fn press_mouse_on(tab: BrowserTab, button: Str) {
  tab.hover(button)
  tab.pointer_down()
}

fn back_out_of(tab: BrowserTab, button: Str) {
  press_mouse_on(tab, button)
  tab.point_at(button, -60.0, -120.0)
  tab.pointer_up()
}

fn reach_by_tab(tab: BrowserTab, button: Str) {
  for _ in 0..20 {
    tab.press("tab")
    if tab.is_focused(button) { return }
  }

  panic("Tab doesn't reach {button}")
}

fn readiness(tab: BrowserTab) -> Int {
  helpers.number(tab, "progress", "value").to_int_clamped(0, 100)
}

fn time(tab: BrowserTab) -> Text { tab.texts(css(".time"))[0] }

test "1: Space pounds after backing out of Start over, and presses it once it's reached by Tab" {
  set_time_limit(120s)
  tab = open_tab("/")
  tab.set_frame_rate(10)
  keep_beat(tab, 10, 600ms)
  wait(4s)
  (before, was_ready) = (Speaker.heard.size, readiness(tab))
  back_out_of(tab, "Start over")
  tab.press("space")
  expect Speaker.heard[before..].map(it => is_blow(it)) == [true]
  expect readiness(tab) >= was_ready > 0
  tab.click("Listen back")
  wait(11s)
  expect Speaker.cued.count(it => it.sound is :blow(_)) == 11
  tab.press("escape")
  reach_by_tab(tab, "Start over")
  tab.press("space")
  expect readiness(tab) == 0
}

test "2: backing out of Carry on from here or Make another leaves the take, and Space as it was" {
  set_time_limit(180s)
  tab = open_tab("/")
  tab.set_frame_rate(4)
  tab.click("Just listen")
  wait(85s)
  tab.click("Listen back")
  wait(2500ms)
  tab.click("Pause")
  expect time(tab) == "0:02 / 1:25"
  back_out_of(tab, "Carry on from here")
  tab.press("space")
  wait(1s)
  expect tab.is_visible("Pause") and time(tab) == "0:03 / 1:25"

  tab.click("Back to the mortar")
  tab.click("Serve it")
  back_out_of(tab, "Make another")
  before = Speaker.heard.size
  tab.press("space")
  wait(4s)
  expect tab.count(css("dialog")) == 1
  expect Speaker.heard[before..] == tab.texts(css(".keepsakes em"))
}
