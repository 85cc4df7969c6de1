// What the player hears and sees as she listens back. The numbered cases are the owner's.
import test_tabs { BrowserTab, css, open_blank_tab, open_tab, wait }
import ./helpers { Cued, FakeSpeaker, is_blow, keep_beat }
import ./voice

with test_tabs, Speaker = FakeSpeaker {}

fn four_blows() -> BrowserTab {
  tab = open_tab("/")
  keep_beat(tab, 4, 700ms)
  wait(1300ms)
  tab
}

const seven_notes: List<(Text, Int)> = [
  ("krak", 0), ("tok", 700), ("tok", 1400), ("pa", 1750), ("krak", 2100), ("pata", 2450),
  ("pata", 2625),
]

// The fake speaker's clock is behind by up to the length of a wait, so these are short.
fn listen_for(time: Duration) {
  for _ in 0..time / 5ms { wait(5ms) }
}

// Whether just those notes are played back in that time, each so many ms after the steps begin.
fn plays(notes: [(Text, Int)], time: Duration, steps: fn()) -> Bool {
  (before, start) = (Speaker.cued.size, Clock.monotonic())
  steps()
  listen_for(time)
  heard = Speaker.cued[before..].map(it => (Text(voice.syllable(it.sound)), (it.due - start).ms()))
  expect heard.map(it => it.0) == notes.map(it => it.0)
  for i, note in notes { expect (heard[i].1 - note.1).abs() <= 10 }
  true
}

fn hear_again(tab: BrowserTab) { tab.press_in("Listen back", "enter") }

fn time(tab: BrowserTab) -> Text { tab.texts(css(".time"))[0] }

fn report(tab: BrowserTab) -> List<Text> { tab.texts(css(".readiness span, .last-blow p")) }

test "1: four blows are played back in time, twice, and a new batch discards them" {
  set_time_limit(120s)
  expect open_tab("/").is_disabled("Listen back")
  tab = four_blows()
  expect plays(seven_notes, 4s, () => {
    tab.click("Listen back")
    for key in ["j", "k", "l"] { tab.press(key) }
  })

  expect time(tab) == "0:03 / 0:03" and tab.texts(css(".advice")) == ["Listening back."]
  expect plays(seven_notes, 4s, () => tab.click("Play"))
  expect Speaker.cued.map(it => it.sound) == Speaker.sounds + Speaker.sounds
  tab.click("Back to the mortar")
  tab.click("Start over")
  expect tab.is_disabled("Listen back") and Speaker.heard.size == 7
}

test "1: pressing either picture meanwhile adds nothing" {
  tab = four_blows()
  tab.set_frame_rate(10)
  tab.click("Listen back")
  for picture in [".scene", ".top-view"] { tab.click(css(picture)) }
  wait(4s)
  expect Speaker.cued.map(it => it.sound) == Speaker.sounds and Speaker.heard.size == 7
}

test "a reload discards the take" {
  tab = four_blows()
  tab.reload()
  expect tab.is_disabled("Listen back")
}

test "the notes keep their time when frames are few" {
  set_time_limit(120s)
  tab = four_blows()
  tab.set_frame_rate(4)
  expect plays(seven_notes, 4s, () => hear_again(tab))
}

test "no note is lost or doubled by a pause, or by a page that stands still" {
  tab = four_blows()
  hear_again(tab)
  if each(false, true) {
    tab.set_frame_rate(1)
    wait(15s)
  } else {
    for _ in 0..21 {
      wait(175ms)
      if tab.is_visible("Pause") { keep_beat(tab, 2, 0s) }
    }
  }

  expect Speaker.cued.map(it => it.sound) == Speaker.sounds and time(tab) == "0:03 / 0:03"
}

test "Space pauses and plays, and so does hiding the tab and showing it" {
  set_time_limit(120s)
  tab = four_blows()
  is_hidden = each(false, true)
  expect plays(seven_notes[..2], 5s, () => {
    hear_again(tab)
    listen_for(1300ms)
    if is_hidden { tab.hide() } else { tab.press("space") }
  })

  expect time(tab) == "0:01 / 0:03"
  rest = seven_notes[2..].map(it => (it.0, it.1 - 1300))
  expect plays(rest, 3s, () => if is_hidden { tab.show() } else { tab.press("space") })
}

test "the Sound switch silences the playback, which goes on" {
  tab = four_blows()
  expect plays([seven_notes[0]] + seven_notes[3..], 2s, () => {
    hear_again(tab)
    listen_for(650ms)
    tab.press_in("Sound", "space")
    listen_for(1050ms)
    tab.press_in("Sound", "space")
  })
}

test "time in a hidden tab or listening back isn't in the take" {
  tab = open_tab("/")
  is_hidden = each(false, true)
  keep_beat(tab, 1, 510ms)
  if is_hidden { tab.hide() } else { hear_again(tab) }
  wait(9s)
  if is_hidden { tab.show() } else { tab.press("escape") }
  wait(490ms)
  tab.press("space")
  expect plays([("krak", 0), ("tok", 1000)], 3s, () => hear_again(tab))
}

test "listening back lets go of the pad, and a held blow lands on going back" {
  tab = open_tab("/")
  tab.click("I turn")
  tab.key_down("space")
  wait(1s)
  hear_again(tab)
  tab.key_repeat("space")
  tab.key_up("space")
  wait(500ms)
  expect tab.is_visible("Pause") and Speaker.heard == ["pa"]
  tab.press("escape")
  wait(300ms)
  expect Speaker.heard == ["pa", "krak"] and tab.count(css(".pad.down")) == 0
}

test "only the playback and the Sound switch can be used meanwhile, and the aim stays" {
  tab = four_blows()
  tab.press("up")
  before = tab.screen()
  tab.click("Listen back")
  for label in ["I pound", "I turn", "Just listen", "Second pestle", "Start over"] {
    expect tab.is_disabled(label)
  }

  expect tab.count(css(".pad")) == 0 and tab.attribute(css(".target"), "cy") == "0"
  for key in ["left", "down"] { tab.press(key) }
  tab.click(css(".top-view"))
  tab.click("Back to the mortar")
  expect tab.screen() == before and tab.is_focused("Pound")
  expect ["cx", "cy"].map(it => tab.attribute(css(".target"), it)) == [some("0"), some("-30")]
}

// The partners make a batch, which is served by keyboard.
fn served() -> BrowserTab {
  tab = open_tab("/")
  tab.set_frame_rate(4)
  for label in ["Second pestle", "Just listen"] { tab.press_in(label, "enter") }
  wait(32s)
  tab.press_in("Serve it", "enter")
  tab
}

test "the dialog's own sounds aren't in the take, and stop for it" {
  set_time_limit(120s)
  tab = served()
  played = copy Speaker.sounds
  tab.press_in("Hear it come together", "enter")
  wait(1s)
  tab.click("Listen back")
  expect tab.count(css("dialog")) == 0 and tab.is_focused("Pause")
  wait(34s)
  expect Speaker.cued.map(it => it.sound) == played and Speaker.sounds.size == played.size + 2
  expect tab.is_disabled("Serve it")

  // Someone who came by the keyboard keeps her place all the way out.
  if each(false, true) { tab.click("Back to the mortar") } else { tab.press("escape") }
  expect tab.is_focused(css("dialog .listen-back"))
  tab.press("escape")
  expect tab.is_focused("Serve it")
}
