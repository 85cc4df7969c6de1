// What a click does and doesn't do, beside the keys.
import test_tabs { BoundingBox, BrowserTab, css, open_tab, wait }
import ./helpers { FakeSpeaker, finish_batch, is_blow, keep_beat, number, playing, time_on }
import ./speaker { Speaker }

with test_tabs, Speaker = FakeSpeaker {}

fn press_mouse_on(tab: BrowserTab, button: Str) {
  tab.hover(button)
  tab.pointer_down()
}

fn back_out_of(tab: BrowserTab, button: Str) {
  press_mouse_on(tab, button)
  tab.point_at(button, -60.0, -120.0)
  tab.pointer_up()
}

fn reach_by_tab(tab: BrowserTab, button: Str) {
  for _ in 0..20 {
    tab.press("tab")
    if tab.is_focused(button) { return }
  }

  panic("Tab doesn't reach {button}")
}

fn readiness(tab: BrowserTab) -> Int { number(tab, "progress", "value").to_int_clamped(0, 100) }

test "Space pounds after backing out of Start over, and presses it once it's reached by Tab" {
  set_time_limit(120s)
  tab = open_tab("/")
  tab.set_frame_rate(10)
  keep_beat(tab, 10, 600ms)
  wait(4s)
  (before, was_ready) = (Speaker.heard.size, readiness(tab))
  back_out_of(tab, "Start over")
  tab.press("space")
  expect Speaker.heard[before..].map(it => is_blow(it)) == [true]
  expect readiness(tab) >= was_ready > 0
  tab.click("Listen back")
  wait(11s)
  expect Speaker.cued.count(it => it.sound is :blow(_)) == 11
  tab.press("escape")
  reach_by_tab(tab, "Start over")
  tab.press("space")
  expect readiness(tab) == 0
}

test "backing out of Carry on from here or Make another leaves the take, and Space as it was" {
  set_time_limit(180s)
  tab = open_tab("/")
  tab.set_frame_rate(4)
  tab.click("Just listen")
  wait(85s)
  tab.click("Listen back")
  wait(2500ms)
  tab.click("Pause")
  expect time_on(tab) == "0:02 / 1:25"
  back_out_of(tab, "Carry on from here")
  tab.press("space")
  wait(1s)
  expect tab.is_visible("Pause") and time_on(tab) == "0:03 / 1:25"

  tab.click("Back to the mortar")
  tab.click("Serve it")
  back_out_of(tab, "Make another")
  before = Speaker.heard.size
  tab.press("space")
  wait(4s)
  expect tab.count(css("dialog")) == 1
  expect Speaker.heard[before..] == tab.texts(css(".keepsakes em"))
}

test "a beat during a click is played, and the click counts, whichever comes up first" {
  set_time_limit(120s)
  (role, is_space_first) = (each("I pound", "I turn"), each(false, true))
  tab = open_tab("/")
  tab.set_frame_rate(20)
  tab.click(role)
  keep_beat(tab, 5, 600ms)
  keep_beat(tab, 1, 570ms)
  press_mouse_on(tab, "Second pestle")
  wait(30ms)
  tab.key_down("space")
  wait(30ms)
  if is_space_first { tab.key_up("space") }
  wait(30ms)
  tab.pointer_up()
  expect Speaker.heard.count(it => if role == "I pound" { is_blow(it) } else { it == "pa" }) == 7
  if not is_space_first { tab.key_up("space") }
  expect tab.attribute("Second pestle", "aria-pressed") == "true"
}

test "the ring round the focus is hidden from a click until the next key" {
  tab = open_tab("/")
  tab.click("Sound")
  expect tab.count(css(".no-ring :focus")) == 1
  tab.press("tab")
  expect tab.count(css(".no-ring")) == 0
}

type Screen = mortar | playback | paused | dialog

// The partners have made a batch, and everything is still unless the test waits.
fn showing(screen: Screen) -> BrowserTab {
  tab = open_tab("/")
  finish_batch(tab)
  match screen {
    :mortar => {}
    :playback | :paused => tab.click("Listen back")
    :dialog => tab.click("Serve it")
  }

  if screen == :paused { tab.click("Pause") }
  tab
}

// These are found on the page, so a button that's added later is tried too.
fn buttons_of(tab: BrowserTab, screen: Screen) -> List<BoundingBox> {
  tab.bounding_boxes(css(if screen == :dialog { "dialog button" } else { "button:not(.pad)" }))
}

// The focus says what Space and Enter will do.
fn state(tab: BrowserTab) -> (Text, List<Text>, Int) {
  (tab.screen(), tab.texts(css(":focus")), Speaker.heard.size)
}

test "an unfinished click on any button changes nothing, wherever the focus is" {
  set_time_limit(300s)
  screen = each(Screen.all)
  tab = showing(screen)
  page = css(if screen == :dialog { "dialog" } else { "main" })
  corner = tab.bounding_box(page)
  for has_tabbed in [false, true] {
    if has_tabbed {
      reach_by_tab(tab, if screen == :dialog { "Play on" } else { "Sound" })
    }

    before = state(tab)
    for box in buttons_of(tab, screen) {
      left = box.x - corner.x
      (x, y) = (left + box.width / 2.0, box.y - corner.y + box.height / 2.0)

      // The mouse comes up on a neighbor, on what's round the button, or far away.
      for end_x in [left - 14.0, left - 1.0, 5.0 - corner.x] {
        tab.point_at(page, x, y)
        tab.pointer_down()
        tab.point_at(page, end_x, y)
        tab.pointer_up()
        expect state(tab) == before
      }

      tab.point_at(page, x, y)
      tab.right_click(page)
      expect state(tab) == before
    }
  }
}

test "a Space that's held past a cancelled click never presses the button that has the focus" {
  set_time_limit(120s)
  tab = open_tab("/")
  keep_beat(tab, 2, 600ms)
  button = each("Start over", "Back to the mortar")
  if button == "Back to the mortar" { tab.click("Listen back") }
  tab.focus(button)
  press_mouse_on(tab, "Sound")
  tab.key_down("space")
  tab.point_at("Sound", -60.0, 120.0)
  tab.pointer_up()
  before = tab.screen()
  tab.key_repeat("space")
  tab.key_up("space")
  expect tab.screen() == before

  // The next one does press it.
  tab.press("space")
  expect if button == "Start over" { readiness(tab) == 0 } else { tab.is_visible("Pound") }
}

const play_or_pause = css(".play")

// Each click leaves the page ready for the next.
const tour: List<Text> = [
  "Second pestle",
  "I turn",
  "Sound",
  "Just listen",
  "I pound",
  "Listen back",
  "Sound",
  play_or_pause,
  "Back to the mortar",
  "Start over",
]

test "Space during a click on a button is just Space and then the click, wherever the focus is" {
  set_time_limit(300s)
  (focus, is_space_first) = (each("main pad", "same button", "other button"), each(false, true))
  (tab, model) = (open_tab("/"), open_tab("/"))
  for it in [tab, model] { it.set_frame_rate(4) }
  for button in tour {
    model.press("space")
    model.click(button)

    other = if tab.is_visible("Save sound") { "Back to the mortar" } else { "Start over" }
    if focus != "main pad" {
      tab.focus(if focus == "same button" { button } else { other })
    }

    press_mouse_on(tab, button)
    tab.key_down("space")
    if is_space_first { tab.key_up("space") }
    tab.pointer_up()
    if not is_space_first { tab.key_up("space") }
    wait(750ms)
    expect (tab.screen(), tab.texts(css(":focus"))) == (model.screen(), model.texts(css(":focus")))
  }
}

fn listening_to_four_turns() -> BrowserTab {
  tab = open_tab("/")
  tab.set_frame_rate(10)
  tab.click("I turn")
  keep_beat(tab, 4, 800ms)
  wait(5s)
  tab.click("Listen back")
  tab
}

fn click_here(tab: BrowserTab) {
  tab.pointer_down()
  tab.pointer_up()
}

test "a double click on Back to the mortar plays nothing, but a later click does" {
  set_time_limit(120s)
  tab = listening_to_four_turns()
  before = Speaker.heard.size
  tab.hover("Back to the mortar")
  click_here(tab)
  wait(120ms)
  dough = tab.texts(css(".bowl"))
  click_here(tab)
  wait(480ms)
  expect Speaker.heard[before..] == [] and tab.texts(css(".bowl")) == dough
  click_here(tab)
  expect Speaker.heard[before..] == ["plish"]
}

test "a double click on Carry on from here taps no rim, and Space turns at once" {
  set_time_limit(120s)
  tab = listening_to_four_turns()
  tab.click("Pause")
  tab.press("end")
  before = Speaker.heard.size
  tab.hover("Carry on from here")
  click_here(tab)
  wait(120ms)
  click_here(tab)
  wait(80ms)
  tab.press("space")
  expect Speaker.heard[before..] == ["pa"]
}

// Clicks or taps at that place in the window, whatever is there.
fn press_at(tab: BrowserTab, x: F64, y: F64, is_touch: Bool) {
  page = css(if tab.count(css("dialog")) == 1 { "dialog" } else { "main" })
  corner = tab.bounding_box(page)
  if is_touch {
    tab.finger_down(page, x - corner.x, y - corner.y)
    tab.finger_up()
  } else {
    tab.point_at(page, x - corner.x, y - corner.y)
    click_here(tab)
  }
}

fn middle_of(tab: BrowserTab, button: Str) -> (F64, F64) {
  box = tab.bounding_box(button)
  ((box.x + box.width / 2.0).round(), (box.y + box.height / 2.0).round())
}

// Returns the middle of the button, where it was pressed.
fn press_button(tab: BrowserTab, button: Str, is_touch: Bool) -> (F64, F64) {
  (x, y) = middle_of(tab, button)
  press_at(tab, x, y, is_touch)
  (x, y)
}

test "whatever takes a button's place, a second press near it does nothing" {
  set_time_limit(300s)
  (width, height, is_touch) =
    each((1280, 800, false), (900, 600, false), (390, 740, true), (568, 320, true))
  tab = showing(:mortar)
  tab.resize(width, height)
  for button in [
    "Serve it", css("dialog .listen-back"), "Back to the mortar", "Play on", "Listen back",
    "Carry on from here", "Serve it", "Make another", "Start over",
  ] {
    if button == "Carry on from here" { tab.press("end") }
    wait(750ms)
    tab.focus(button)
    page = tab.bounding_box(css("main"))
    (x, y) = press_button(tab, button, is_touch)
    before = (state(tab), tab.bounding_box(css("main")))

    // These two stay, unless the page scrolls to bring the main pad into sight.
    if button is "Listen back" | "Start over" and before.1 == page { continue }
    for (right, down) in [(0.0, 0.0), (-12.0, -16.0), (16.0, 12.0)] {
      press_at(tab, x + right, y + down, is_touch)
      expect (button, (state(tab), tab.bounding_box(css("main")))) == (button, before)
    }
  }
}

test "a press is played if it's over half a second or 20 pixels from such a click" {
  set_time_limit(180s)
  is_touch = each(false, true)
  tab = listening_to_four_turns()
  for (later, right, down, is_played) in [
    (495ms, 0.0, 0.0, false), (505ms, 0.0, 0.0, true), (100ms, -20.0, 0.0, false),
    (100ms, -21.0, 0.0, true), (100ms, 14.0, 14.0, false), (100ms, 15.0, 15.0, true),
  ] {
    (x, y) = press_button(tab, "Back to the mortar", is_touch)
    before = Speaker.heard.size
    wait(later)
    press_at(tab, x + right, y + down, is_touch)
    expected: List<Text> = if is_played { ["plish"] } else { [] }
    expect Speaker.heard[before..] == expected
    wait(4s)
    tab.click("Listen back")
  }
}

test "a click outside the dialog isn't on a button, so a second one there can play a pad" {
  set_time_limit(180s)
  tab = playing("Just listen", frame_rate: 4)
  wait(80s)
  tab.click("I turn")
  wait(1s)
  (x, y) = middle_of(tab, "Turn")
  tab.click("Serve it")
  before = Speaker.heard.size
  press_at(tab, x, y, false)
  expect tab.count(css("dialog")) == 0 and Speaker.heard.size == before
  wait(120ms)
  press_at(tab, x, y, false)
  expect Speaker.heard[before..] == ["pa"]
}

test "a button that stays takes both clicks of a double click" {
  tab = open_tab("/")
  tab.double_click("Second pestle")
  expect tab.attribute("Second pestle", "aria-pressed") == "false"
}
