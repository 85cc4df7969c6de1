import test_tabs { BoundingBox, BrowserTab, css, open_blank_tab, open_tab, wait }
import ./helpers { FakeSpeaker, finish_batch, is_blow, served }
import ./speaker { Speaker }

with test_tabs, Speaker = FakeSpeaker {}

// Presses Space, and says whether that played one blow and left the dialog shut.
fn does_space_pound(tab: BrowserTab) -> Bool {
  before = Speaker.heard.size
  tab.press("space")
  Speaker.heard[before..].map(it => is_blow(it)) == [true] and tab.count(css("dialog")) == 0
}

test "serving stops the work, counts what was heard, and plays it back from knock to thump" {
  set_time_limit(120s)
  tab = served()
  heard = copy Speaker.heard
  (blows, turns) = (heard.count(it => is_blow(it)), heard.count(it => it is "pa" | "pata"))
  (splashes, taps) = (heard.count(it => it == "plish"), heard.count(it => it == "tik"))
  expect tab.texts(css(".tally"))
    == ["It took {blows} blows, {turns} turns, {splashes} splashes and {taps} rim taps."]

  wait(3s)
  expect Speaker.heard == heard

  // A second press starts the replay again, and doesn't play two at once.
  tab.press_in("Hear it come together", "enter")
  tab.press_in("Hear it come together", "enter")
  wait(5s)
  replayed = Speaker.heard[heard.size + 1..]
  expect replayed == tab.texts(css(".keepsakes em"))
  expect replayed.size == 6 and replayed[0] == heard[0] and replayed[5] == "dumm"
  expect Speaker.sounds[heard.size..].all(it => Speaker.sounds[..heard.size].has(it))

  // Escape cuts a replay short, and the work goes on with the same dough.
  tab.press_in("Hear sound 1", "enter")
  expect Speaker.heard.last() == heard[0]
  tab.press_in("Hear it come together", "enter")
  tab.press("escape")
  before = Speaker.heard.size
  wait(2s)
  expect Speaker.heard[before..].has("dumm") and not Speaker.heard[before..].has("krak")
  expect tab.count(css("dialog")) == 0 and tab.texts(css(".readiness span")) == ["100%"]
}

test "a kept blow is heard once, even if the sound was off" {
  set_time_limit(120s)
  tab = open_tab("/")
  tab.set_frame_rate(4)
  for label in ["Sound", "Just listen"] { tab.click(label) }
  wait(80s)
  tab.click("Serve it")
  wait(1s)
  tab.click("Hear sound 1")
  wait(2s)
  expect tab.attribute(css("[aria-label=Sound]"), "aria-pressed") == "true"
  expect Speaker.heard == ["krak"]
}

test "another batch begins with fresh chunks and the same people" {
  set_time_limit(120s)
  tab = served()
  tab.press_in("Make another", "enter")
  expect tab.texts(css(".readiness span")) == ["0%"] and not tab.is_visible("Serve it")
  expect tab.texts(css(".name-tag")) == ["Esi", "Ama", "Kofi"] and tab.count(css(".blow")) == 0
  before = Speaker.heard.size
  wait(30s)
  tab.press_in("Serve it", "enter")
  blows = Speaker.heard[before..].count(it => is_blow(it))
  expect tab.has_text(css(".tally"), "It took {blows} blows") and Speaker.heard[before] == "krak"
}

test "starting over in the middle of a turn leaves nothing of it" {
  tab = open_tab("/")
  tab.press("space")
  wait(150ms)
  tab.press_in("I turn", "enter")
  tab.press("k")
  tab.press_in("Start over", "enter")
  wait(2s)
  expect Speaker.heard == ["krak", "plish"] and tab.texts(css(".readiness span")) == ["0%"]
  expect tab.is_visible("Each blow sounds whatever is inside the ring.")
}

test "Space pounds after the fufu is served by a click, and the dialog is left" {
  set_time_limit(120s)
  tab = open_tab("/")
  finish_batch(tab)
  tab.click("I pound")
  tab.click("Serve it")
  tab.click("Play on")
  expect does_space_pound(tab)
  tab.click("Serve it")
  tab.press("escape")
  expect does_space_pound(tab)
}

type Way = click | tap | enter | space

fn press_by(tab: BrowserTab, label: Str, way: Way) {
  match way {
    :click => tab.click(label)
    :tap => tab.tap(label)
    :enter | :space => tab.press_in(label, way.name)
  }
}

test "however the dialog is opened and left, Space plays, unless a keyboard user dismisses it" {
  set_time_limit(180s)
  tab = open_blank_tab()
  tab.add_touch_screen()
  tab.visit("/")
  finish_batch(tab)
  tab.click("I pound")
  for opening in Way.all {
    for leaving in Way.all {
      before = Speaker.heard.size
      press_by(tab, "Serve it", opening)
      press_by(tab, "Play on", leaving)
      expect Speaker.heard.size == before and does_space_pound(tab)
      wait(3s)
    }

    for is_escape in [true, false] {
      press_by(tab, "Serve it", opening)
      if is_escape {
        tab.press("escape")
      } else {
        tab.point_at(css("dialog"), -10.0, 10.0)
        tab.pointer_down()
        tab.pointer_up()
      }

      expect tab.count(css("dialog")) == 0
      expect if opening is :click | :tap {
        does_space_pound(tab)
      } else {
        tab.is_focused("Serve it")
      }

      wait(3s)
    }
  }

  tab.click("Serve it")
  tab.click("Make another")
  expect does_space_pound(tab)
}

const choices: List<Text> = ["Hear it come together", "Listen back", "Make another", "Play on"]

fn is_within(box: BoundingBox, frame: BoundingBox) -> Bool {
  frame.x <= box.x
    and box.x + box.width <= frame.x + frame.width
    and frame.y <= box.y
    and box.y + box.height <= frame.y + frame.height
}

// The choices that are cut off by the dialog's edge, or by the screen's.
fn out_of_sight(tab: BrowserTab, width: Int, height: Int) -> List<Text> {
  screen = BoundingBox { x: 0.0, y: 0.0, width: F64(width), height: F64(height) }
  frame = tab.bounding_box(css("dialog"))
  choices.filter(choice => {
    box = tab.bounding_box(css("dialog button", text: choice))
    not (is_within(box, frame) and is_within(box, screen))
  })
}

test "on a phone, either way up, the dialog opens with all four choices in sight" {
  set_time_limit(180s)
  (width, height) = each((844, 390), (667, 375), (568, 320), (320, 568))
  tab = open_blank_tab()
  tab.add_touch_screen()
  tab.resize(width, height)
  tab.visit("/")
  tab.set_frame_rate(4)
  tab.tap("Just listen")
  wait(80s)
  tab.tap("Serve it")
  expect out_of_sight(tab, width, height) == []
}

test "at any size from 320 by 568, the choices are in sight, and the rest can be reached" {
  set_time_limit(300s)
  tab = open_blank_tab()
  if each(false, true) { tab.add_touch_screen() }
  tab.visit("/")
  finish_batch(tab)
  for short in [320, 360, 430, 481, 568] {
    for long in [568, 640, 932] {
      for (width, height) in [(short, long), (long, short)] {
        tab.resize(width, height)
        tab.press_in("Serve it", "enter")
        expect (width, height, out_of_sight(tab, width, height)) == (width, height, [])

        // A click fails if something covers its button.
        before = Speaker.heard.size
        tab.click("Hear sound 6")
        expect Speaker.heard[before..] == ["dumm"] and out_of_sight(tab, width, height) == []
        tab.press("escape")
      }
    }
  }
}
