// What the player hears and sees as she listens back.
import test_tabs { BrowserTab, css, open_tab, wait }
import ./helpers { FakeSpeaker, keep_beat, playing, position, served, time_on }
import ./voice

with test_tabs, Speaker = FakeSpeaker {}

fn four_blows() -> BrowserTab {
  tab = open_tab("/")
  keep_beat(tab, 4, 700ms)
  wait(1300ms)
  tab
}

const seven_notes: List<(Text, Int)> = [
  ("krak", 0), ("tok", 700), ("tok", 1400), ("pa", 1750), ("krak", 2100), ("pata", 2450),
  ("pata", 2625),
]

// The fake speaker's clock is behind by up to the length of a wait, so these are short.
fn listen_for(time: Duration) {
  for _ in 0..time / 5ms { wait(5ms) }
}

// Whether just those notes are played back in that time, each so many ms after the steps begin.
fn plays(notes: [(Text, Int)], time: Duration, steps: fn()) -> Bool {
  (before, start) = (Speaker.cued.size, Clock.monotonic())
  steps()
  listen_for(time)
  heard = Speaker.cued[before..].map(it => (Text(voice.syllable(it.sound)), (it.due - start).ms()))
  expect heard.map(it => it.0) == notes.map(it => it.0)
  for i, note in notes { expect (heard[i].1 - note.1).abs() <= 10 }
  true
}

fn hear_again(tab: BrowserTab) { tab.press_in("Listen back", "enter") }

const slider = "Place in the take"

fn pause_at(tab: BrowserTab, place: Int) {
  if tab.is_visible("Pause") { tab.press_in("Pause", "enter") }
  tab.type(slider, "{place}")
}

fn carry_on_from(tab: BrowserTab, place: Int) {
  pause_at(tab, place)
  tab.press_in("Carry on from here", "enter")
}

fn report(tab: BrowserTab) -> List<Text> { tab.texts(css(".readiness span, .last-blow p")) }

test "four blows are played back in time, twice, and a new batch discards them" {
  set_time_limit(120s)
  expect open_tab("/").is_disabled("Listen back")
  tab = four_blows()
  expect plays(seven_notes, 4s, () => {
    tab.click("Listen back")
    for key in ["j", "k", "l"] { tab.press(key) }
  })

  expect time_on(tab) == "0:03 / 0:03" and tab.texts(css(".advice")) == ["Listening back."]
  expect plays(seven_notes, 4s, () => tab.click("Play"))
  expect Speaker.cued.map(it => it.sound) == Speaker.sounds + Speaker.sounds
  tab.click("Back to the mortar")
  wait(600ms)
  tab.click("Start over")
  expect tab.is_disabled("Listen back") and Speaker.heard.size == 7
}

test "pressing either picture during the playback adds nothing" {
  tab = four_blows()
  tab.set_frame_rate(10)
  tab.click("Listen back")
  for picture in [".scene", ".top-view"] { tab.click(css(picture)) }
  wait(4s)
  expect Speaker.cued.map(it => it.sound) == Speaker.sounds and Speaker.heard.size == 7
}

test "a reload discards the take" {
  tab = four_blows()
  tab.reload()
  expect tab.is_disabled("Listen back")
}

test "the notes keep their time when frames are few" {
  set_time_limit(120s)
  tab = four_blows()
  tab.set_frame_rate(4)
  expect plays(seven_notes, 4s, () => hear_again(tab))
}

test "no note is lost or doubled by a pause, or by a page that stands still" {
  tab = four_blows()
  hear_again(tab)
  if each(false, true) {
    tab.set_frame_rate(1)
    wait(15s)
  } else {
    for _ in 0..21 {
      wait(175ms)
      if tab.is_visible("Pause") { keep_beat(tab, 2, 0s) }
    }
  }

  expect Speaker.cued.map(it => it.sound) == Speaker.sounds and time_on(tab) == "0:03 / 0:03"
}

test "Space pauses and plays, and so does hiding the tab and showing it" {
  set_time_limit(120s)
  tab = four_blows()
  is_hidden = each(false, true)
  expect plays(seven_notes[..2], 5s, () => {
    hear_again(tab)
    listen_for(1300ms)
    if is_hidden { tab.hide() } else { tab.press("space") }
  })

  expect time_on(tab) == "0:01 / 0:03"
  rest = seven_notes[2..].map(it => (it.0, it.1 - 1300))
  expect plays(rest, 3s, () => if is_hidden { tab.show() } else { tab.press("space") })
}

test "the Sound switch silences the playback, which goes on" {
  tab = four_blows()
  expect plays([seven_notes[0]] + seven_notes[3..], 2s, () => {
    hear_again(tab)
    listen_for(650ms)
    tab.press_in("Sound", "space")
    listen_for(1050ms)
    tab.press_in("Sound", "space")
  })
}

test "time in a hidden tab or listening back isn't in the take" {
  tab = open_tab("/")
  is_hidden = each(false, true)
  keep_beat(tab, 1, 510ms)
  if is_hidden { tab.hide() } else { hear_again(tab) }
  wait(9s)
  if is_hidden { tab.show() } else { tab.press("escape") }
  wait(490ms)
  tab.press("space")
  expect plays([("krak", 0), ("tok", 1000)], 3s, () => hear_again(tab))
}

test "listening back lets go of the pad, and a held blow lands on going back" {
  tab = open_tab("/")
  tab.click("I turn")
  tab.key_down("space")
  wait(1s)
  hear_again(tab)
  tab.key_repeat("space")
  tab.key_up("space")
  wait(500ms)
  expect tab.is_visible("Pause") and Speaker.heard == ["pa"]
  tab.press("escape")
  wait(300ms)
  expect Speaker.heard == ["pa", "krak"] and tab.count(css(".pad.down")) == 0
}

test "only the playback and the Sound switch can be used meanwhile, and the aim stays" {
  tab = four_blows()
  tab.press("up")
  before = tab.screen()
  tab.click("Listen back")
  for label in ["I pound", "I turn", "Just listen", "Second pestle", "Start over"] {
    expect tab.is_disabled(label)
  }

  expect tab.count(css(".pad")) == 0 and tab.attribute(css(".target"), "cy") == "0"
  for key in ["left", "down"] { tab.press(key) }
  tab.click(css(".top-view"))
  tab.click("Back to the mortar")
  expect tab.screen() == before and tab.is_focused("Pound")
  expect ["cx", "cy"].map(it => tab.attribute(css(".target"), it)) == [some("0"), some("-30")]
}

test "the slider is silent, the pictures follow it, and going back finds the batch as it was" {
  set_time_limit(120s)
  tab = four_blows()
  hear_again(tab)
  tab.press("space")
  expect plays([], 100ms, () => for place in [3000, 0, 1000] { pause_at(tab, place) })
  expect report(tab) == ["2%", "tok! The last blow hit 2 of 24 portions."]
  expect plays(seven_notes[2..].map(it => (it.0, it.1 - 1000)), 3s, () => tab.click("Play"))
  pause_at(tab, 1000)
  tab.press("escape")
  expect report(tab) == ["4%", "krak! The last blow hit 7 of 24 portions."]
  expect plays(seven_notes, 3s, () => hear_again(tab))
}

test "a note at exactly the slider's place is still to come" {
  tab = four_blows()
  hear_again(tab)
  pause_at(tab, 700)
  expect report(tab)[1] == "krak! The last blow hit 6 of 24 portions."
  expect plays([("tok", 0)], 100ms, () => tab.press("space"))
}

test "the keys move the slider by a second, or to its ends" {
  tab = four_blows()
  hear_again(tab)
  pause_at(tab, 1999)
  expect time_on(tab) == "0:01 / 0:03" and tab.attribute(slider, "aria-valuetext") == time_on(tab)
  tab.focus(each(slider, "Play", "Back to the mortar"))
  for (key, place) in [
    ("right", "2999"), ("right", "3625"), ("left", "2625"), ("home", "0"), ("left", "0"),
    ("end", "3625"),
  ] {
    tab.press(key)
    expect tab.value(slider) == place
  }
}

// Listens back to 12 s of the partners' work, and pauses at 0:02.
fn paused() -> BrowserTab {
  tab = playing("Just listen", frame_rate: 10)
  wait(12s)
  tab.click("Listen back")
  wait(2500ms)
  tab.click("Pause")
  expect time_on(tab) == "0:02 / 0:12"
  tab
}

test "Up and Down move the slider only while it has the focus" {
  set_time_limit(120s)
  tab = paused()
  for key in ["home", "up"] { tab.press(key) }
  expect time_on(tab) == "0:00 / 0:12"
  tab.focus(slider)
  for (key, time) in [("up", "0:01"), ("up", "0:02"), ("down", "0:01")] {
    tab.press(key)
    expect time_on(tab) == "{time} / 0:12"
  }
}

test "a click on Carry on from here does nothing if Space starts the playback during it" {
  set_time_limit(120s)
  tab = paused()
  tab.hover("Carry on from here")
  tab.pointer_down()
  tab.press("space")
  tab.pointer_up()
  wait(1s)
  expect tab.is_visible("Pause") and time_on(tab) == "0:03 / 0:12"
}

test "a slider that was held as the playback was left doesn't hold up the next one" {
  set_time_limit(120s)
  tab = paused()
  tab.hover(slider)
  tab.pointer_down()
  tab.press("escape")
  tab.pointer_up()
  hear_again(tab)
  wait(1500ms)
  expect time_on(tab) == "0:01 / 0:12"
}

test "the notes that the slider passes while it plays stay silent" {
  tab = four_blows()
  expect plays([("krak", 0), ("pa", 750), ("krak", 1100)], 625ms, () => {
    hear_again(tab)
    listen_for(500ms)
    tab.press("right")
  })

  tab.press("end")
  wait(50ms)
  expect tab.is_visible("Play") and Speaker.cued.size == 3
}

// All that's drawn of the people, the dough, the lane and the last blow.
fn pictures(tab: BrowserTab) -> List<Text?> {
  shapes = [(".palm", "transform"), (".pestle:has(.pole)", "transform"), (".target", "cx")]
  counts = [".lane .blow", ".stay", ".tap", ".planned", ".dot.under"].map(it => tab.count(css(it)))
  words = tab.texts(css(".name-tag, .echo, .tempo, .readiness, .last-blow"))
  shapes.map(it => tab.attribute(css(it.0), it.1))
    + [words.join("|"), counts.map(it => "{it}").join(" ")]
}

test "the pictures show each moment as it was, through changes of aim and role" {
  set_time_limit(120s)
  tab = open_tab("/")
  tab.set_frame_rate(20)
  var seen = List<List<Text?>>()
  for step in "l space right space space k space turn space j l space listen k j l".words() {
    match step {
      "turn" => tab.press_in("I turn", "enter")
      "listen" => tab.press_in("Just listen", "enter")
      else => tab.press_in(css(".pad.main"), step)
    }

    wait(100ms)
    seen.push(pictures(tab))
    wait(500ms)
  }

  hear_again(tab)
  for i, then in reverse seen {
    pause_at(tab, 600 * i + 101)
    expect pictures(tab) == then
  }
}

test "carrying on drops the rest of the take, forgets the beat and runs the clock on" {
  set_time_limit(120s)
  tab = four_blows()
  hear_again(tab)
  expect tab.is_disabled("Carry on from here")
  wait(2s)
  carry_on_from(tab, 1000)
  wait(500ms)
  tab.press("space")
  wait(2s)
  expect report(tab)[1] == "tok! The last blow hit 0 of 24 portions."
  expect Speaker.heard[7..] == ["tok"]
  expect plays([("krak", 0), ("tok", 700), ("tok", 1500)], 2s, () => hear_again(tab))
  carry_on_from(tab, 0)
  expect report(tab) == ["0%", "Each blow sounds whatever is inside the ring."]
  expect tab.is_disabled("Listen back")
}

test "carrying on brings back the role, gets the hand out and calls off the swing" {
  set_time_limit(120s)
  tab = open_tab("/")
  tab.click("I turn")
  tab.key_down("space")
  wait(1500ms)
  tab.key_up("space")
  wait(5s)
  tab.press_in("I pound", "enter")
  expect plays([("pa", 0), ("krak", 1670), ("krak", 2450)], 3s, () => hear_again(tab))
  pause_at(tab, 1000)
  expect tab.texts(css(".name-tag")) == ["Ama", "You"] and position(tab, ".palm").0 <= 500.0
  expect position(tab, ".pestle") == (424.0, 260.0)
  tab.click("Carry on from here")
  expect tab.attribute("I turn", "aria-pressed") == "true" and report(tab)[0] == "0%"

  // That's 60 ms, and a frame to show it.
  wait(77ms)
  expect position(tab, ".palm") == (572.0, 338.0)
  wait(5s)
  expect Speaker.heard.size == 3
  tab.press("space")
  expect Speaker.heard[3..] == ["pa"]
}

test "only the first five minutes are kept" {
  set_time_limit(180s)
  tab = open_tab("/")
  tab.set_frame_rate(4)
  tab.press_in("Just listen", "enter")
  wait(6m)
  hear_again(tab)
  expect time_on(tab) == "0:00 / 5:00" and tab.is_visible("Only the first five minutes were kept.")
  carry_on_from(tab, 10_000)
  hear_again(tab)
  expect time_on(tab) == "0:00 / 0:10"
    and not tab.is_visible("Only the first five minutes were kept.")
}

test "the dialog's own sounds aren't in the take, and stop for it" {
  set_time_limit(120s)
  tab = served()
  played = copy Speaker.sounds
  tab.press_in("Hear it come together", "enter")
  wait(1s)
  tab.click("Listen back")
  expect time_on(tab) == "0:00 / 0:30"
  expect tab.count(css("dialog")) == 0 and tab.is_focused("Pause")
  wait(34s)
  expect Speaker.cued.map(it => it.sound) == played and Speaker.sounds.size == played.size + 2
  expect tab.is_disabled("Serve it")

  // Someone who came by the keyboard keeps her place all the way out.
  if each(false, true) { tab.click("Back to the mortar") } else { tab.press("escape") }
  expect tab.is_focused(css("dialog .listen-back"))
  tab.press("escape")
  expect tab.is_focused("Serve it")
}

test "the dialog is gone back to, but not carried on into" {
  set_time_limit(120s)
  tab = served()
  dialog = tab.texts(css(".tally, .keepsakes"))
  hear_again(tab)
  pause_at(tab, 10_000)
  expect tab.texts(css(".readiness > :is(h2, span)")) == ["Sticky paste", "52%"]
  tab.press("escape")
  expect tab.texts(css(".tally, .keepsakes")) == dialog
  hear_again(tab)
  carry_on_from(tab, 10_000)
  expect tab.count(css("dialog")) == 0 and not tab.is_visible("Serve it")
  expect tab.texts(css(".name-tag")) == ["Esi", "Ama", "Kofi"] and report(tab)[0] == "52%"

  wait(25s)
  tab.press_in("Serve it", "enter")
  (tally, before) = (tab.texts(css(".tally"))[0], Speaker.cued.size)
  hear_again(tab)
  wait(37s)
  counts = tally.words().list().filter_map(word => word.to_int())
  expect counts.size == 4 and counts.sum() == Speaker.cued.size - before
}
