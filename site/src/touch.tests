// What a finger does on a phone, to the pads and to the pictures that play like them.
import test_tabs { BrowserTab, css, open_blank_tab, wait }
import ./helpers { FakeSpeaker, time_on }
import ./speaker { Speaker }

with test_tabs, Speaker = FakeSpeaker {}

fn phone(role: Str) -> BrowserTab {
  tab = open_blank_tab()
  tab.add_touch_screen()
  tab.resize(390, 740)
  tab.visit("/")
  tab.set_frame_rate(10)
  tab.tap(role)
  tab
}

// How far down the page has scrolled, in pixels.
fn scrolled(tab: BrowserTab) -> F64 { -tab.bounding_box(css("main")).y }

// Puts a finger on the middle of that element, slides it up 100 pixels and leaves it there. Returns
// whether that scrolled the page.
fn slide_up(tab: BrowserTab, selector: Str) -> Bool {
  box = tab.bounding_box(css(selector))
  (x, y) = (box.x + box.width / 2.0, scrolled(tab) + box.y + box.height / 2.0)

  // That place is brought only just onto the screen, so that there's more of the page to scroll to.
  tab.scroll_by(css("main"), 0.0, y - scrolled(tab) - 700.0)
  before = scrolled(tab)
  tab.finger_down(css("main"), x, y)
  tab.finger_move(css("main"), x, y - 100.0)
  scrolled(tab) != before
}

test "a finger that slides on the courtyard keeps the hand in until it lifts" {
  tab = phone("I turn")
  has_scrolled = slide_up(tab, ".scene")
  wait(1s)
  expect Speaker.heard == ["pa"] and not has_scrolled
  tab.finger_up()
  wait(300ms)
  expect Speaker.heard == ["pa", "krak"]
}

test "a pounder's swipe from a picture strikes one blow, and one from the advice only scrolls" {
  tab = phone("I pound")
  for earlier, picture in [".scene", ".top-view"] {
    expect not slide_up(tab, picture)
    tab.finger_up()
    expect Speaker.sounds.size == earlier + 1 and Speaker.sounds[earlier] is :blow(_)
  }

  expect slide_up(tab, ".advice")
  tab.finger_up()
  expect Speaker.sounds.size == 2
}

test "in each role, a swipe from anywhere either plays or scrolls, and never both" {
  set_time_limit(180s)
  (role, playing) = each(
    ("I pound", ".scene .top-view [aria-keyshortcuts=L] .pad.main"),
    ("I turn", ".scene [aria-keyshortcuts=L] .pad.main"),
    ("Just listen", "[aria-keyshortcuts=L] .pad.main"),
  )

  tab = phone(role)
  for place in ".scene .top-view .advice .lane .last-blow [aria-keyshortcuts=L] .pad.main".words() {
    // Starting over clears the mortar, and keeps the partners quiet.
    tab.press_in("Start over", "enter")
    wait(200ms)
    expect tab.attribute(role, "aria-pressed") == "true"

    before = Speaker.heard.size
    has_scrolled = slide_up(tab, place)
    tab.finger_up()
    expected = if playing.words().list().has(place) { (place, 1, false) } else { (place, 0, true) }
    expect (place, Speaker.heard.size - before, has_scrolled) == expected
  }
}

test "a finger keeps the hand in however far it slides, and whatever another finger does" {
  set_time_limit(120s)
  tab = phone("I turn")
  tab.finger_down(css(each(".scene", ".pad.main")), 300.0, 60.0)
  for (x, y) in [(5.0, 200.0), (385.0, 735.0), (195.0, 5.0)] {
    tab.finger_move(css("main"), x, y)
    wait(500ms)
    expect Speaker.heard == ["pa"]
  }

  tab.finger_down(css(".advice"), 180.0, 20.0, finger: 2)
  tab.finger_move(css(".advice"), 180.0, -80.0, finger: 2)
  tab.finger_up(finger: 2)
  wait(500ms)
  expect Speaker.heard == ["pa"] and scrolled(tab) == 0.0
  tab.finger_up()
  wait(300ms)
  expect Speaker.heard == ["pa", "krak"]
}

test "the playback fits a phone, where the slider drags in silence and the pictures scroll" {
  set_time_limit(120s)
  tab = phone("I pound")
  for _ in 0..4 {
    tab.tap("Pound")
    wait(700ms)
  }

  expect is_on_screen(tab, ".listen-back, .pad")
  tab.tap("Listen back")
  expect is_on_screen(tab, ".scene, .transport :is(button, input)")

  // It's playing, but not while the finger is down.
  tab.finger_down("Place in the take", 8.0, 18.0)
  for x in [30.0, 60.0, 90.0, 220.0] {
    tab.finger_move("Place in the take", x, 18.0 - x / 10.0)
    wait(500ms)
  }

  tab.finger_up()
  expect time_on(tab) == "0:03 / 0:03" and scrolled(tab) == 0.0
  expect Speaker.cued.all(it => it.place == 0)

  played = Speaker.heard.size
  for picture in [".scene", ".top-view"] {
    expect slide_up(tab, picture)
    tab.finger_up()
  }

  expect Speaker.heard.size == played
}

test "all five pads fit a phone, and a touch on Taste plays without scrolling" {
  tab = phone("I turn")
  expect tab.texts(css(".pad strong")) == ["Turn", "Quick turn", "Splash", "Rim tap", "Taste"]
  expect is_on_screen(tab, ".pad")
  labels = tab.bounding_boxes(css(".pad strong"))
  for i, pad in tab.bounding_boxes(css(".pad")) {
    label = labels[i]
    expect pad.x < label.x and label.x + label.width < pad.x + pad.width
    expect pad.y < label.y and label.y + label.height < pad.y + pad.height
  }

  expect not slide_up(tab, "[aria-label=Taste]")
  tab.finger_up()
  expect Speaker.heard == ["nip"]
}

fn is_on_screen(tab: BrowserTab, selector: Str) -> Bool {
  scrolled(tab) == 0.0 and tab.bounding_boxes(css(selector)).all(box => {
    box.x >= 0.0 and box.x + box.width <= 390.0 and box.y >= 0.0 and box.y + box.height <= 740.0
  })
}
