// What the player hears and reads as she tastes.
import test_tabs { BrowserTab, css, open_tab, wait }
import ./helpers { FakeSpeaker, advice_on, keep_beat, playing }
import ./speaker { Speaker }
import ./voice

with test_tabs, Speaker = FakeSpeaker {}

const too_dry = "Too dry. It needs a splash."
const just_enough = "Just enough water."
const too_wet = "Too wet. No more water for now."
const promise = "Ama will taste it."

// The water of the whole dough at the last note, which has to be a nip.
fn tasted_water() -> Int {
  some(:hand(:pinch, feel)) = Speaker.sounds.last() else panic("the last note isn't a nip")
  feel.water
}

// Listens back, and returns the notes from one place up to another, each with its place.
fn played_back(tab: BrowserTab, from: Int, until: Int) -> List<Text> {
  tab.press_in("Listen back", "enter")
  wait(until * 1ms)
  Speaker.cued.filter(it => from <= it.place < until).map(it => {
    "{if it.sound is :blow(_) { "blow" } else { voice.syllable(it.sound) }} {it.place}"
  })
}

// How each portion is drawn from above.
fn top_view(tab: BrowserTab) -> List<Text?> {
  List.filled_by(24, i => ".top-view .portion:nth-child({i + 1})").flat_map(portion => {
    ["r", "fill", "style"].map(name => tab.attribute(css(portion), name))
  })
}

test "a turner's pinch is heard and answered at once, and leaves the dough as it was" {
  set_time_limit(120s)
  tab = playing("I turn")
  before = top_view(tab)
  tab.press("t")
  expect Speaker.heard == ["nip"] and advice_on(tab) == just_enough
  wait(340ms)
  expect top_view(tab) == before
  wait(60ms)
  expect top_view(tab) != before
  wait(2500ms)
  expect advice_on(tab) == just_enough
  wait(200ms)
  expect advice_on(tab).starts_with("Turn in a steady beat")
  expect played_back(tab, 0, 1000) == ["nip 0", "blow 350"]
}

test "one splash is just enough and two are too many, until the role changes" {
  (splashes, water, answer) = each((1, 65, just_enough), (2, 100, too_wet))
  tab = playing("I turn")
  for _ in 0..splashes {
    tab.press("k")
    wait(200ms)
  }

  tab.press("t")
  expect tasted_water() == water and advice_on(tab) == answer
  tab.click("I pound")
  expect advice_on(tab).starts_with("Pound in a steady beat")
}

test "five turns leave just enough water and six too little, and the pinch is the next beat" {
  (turns, water, answer) = each((5, 20, just_enough), (6, 18, too_dry))
  tab = playing("I turn")
  keep_beat(tab, turns, 800ms)
  tab.press("t")
  expect tasted_water() == water and advice_on(tab) == answer
  wait(500ms)
  beat = 800 * turns
  expect played_back(tab, beat, beat + 800) == ["nip {beat}", "blow {beat + 400}"]
}

test "a turner's second T adds no pinch, but can still be a beat" {
  is_twice = each(false, true)
  tab = playing("I turn")
  for key in (if is_twice { "k t t" } else { "k t" }).words() {
    tab.press(key)
    wait(60ms)
  }

  // The take begins with the splash, a tick after the K.
  wait(4s)
  expect played_back(tab, 0, 4000).join(", ")
    == if is_twice {
      "plish 0, nip 150, blow 530, blow 1230, blow 1930"
    } else {
      "plish 0, nip 150, blow 465, blow 1110, blow 1810, blow 2510"
    }
}

test "Ama's pinch can cost her both quick turns of a gap, and leaves Esi's next blow on time" {
  is_tasting = each(false, true)
  tab = playing("Just listen")
  wait(2500ms)
  if is_tasting { tab.press("t") }
  wait(1s)
  expect (advice_on(tab) == just_enough) == is_tasting

  // The take begins with Esi's first blow, 0.3 s after the role is chosen.
  expect played_back(tab, 2200, 3000).join(", ")
    == if is_tasting { "nip 2520, tik 2700, blow 2880" } else { "pata 2520, pata 2700, blow 2880" }
}

test "Ama tastes once for two presses, in place of her next turn" {
  tab = open_tab("/")
  keep_beat(tab, 4, 800ms)
  keep_beat(tab, 1, 100ms)
  for _ in 0..2 {
    tab.press("t")
    expect advice_on(tab) == promise
    wait(100ms)
  }

  wait(90ms)
  expect advice_on(tab) == promise
  wait(40ms)
  expect Speaker.heard.last() == "nip" and advice_on(tab) == just_enough
  wait(370ms)
  keep_beat(tab, 2, 800ms)
  expect played_back(tab, 3200, 4900)
    == ["blow 3200", "nip 3600", "blow 4000", "pa 4400", "blow 4800"]
}

test "a listener's taste is in the take, and T does nothing while she listens back" {
  tab = playing("Just listen")
  wait(3300ms)
  tab.press("t")
  wait(230ms)
  expect not Speaker.heard.has("nip") and advice_on(tab) == promise
  wait(40ms)
  expect Speaker.heard.last() == "nip" and advice_on(tab) == just_enough
  wait(2s)
  played = copy Speaker.sounds
  expect played_back(tab, 3000, 3500) == ["nip 3240"] and advice_on(tab) == "Listening back."
  tab.press("t")
  wait(3s)
  expect advice_on(tab) == "Listening back."
  expect Speaker.cued.map(it => it.sound) == played and Speaker.sounds == played

  // The answer has a second left, and no other taste is waiting.
  tab.press("escape")
  wait(900ms)
  expect advice_on(tab) == just_enough
  wait(2s)
  expect advice_on(tab).starts_with("Esi pounds") and Speaker.heard.count(it => it == "nip") == 1
}

test "while Ama is listening for a beat, the answer comes at once, with no note" {
  tab = playing(each("I pound", "Just listen"))
  tab.press("k")
  tab.press("shift+t")
  expect tab.is_visible("Ama is listening for a beat") and advice_on(tab) == just_enough
  expect Speaker.heard == [] and tab.is_disabled("Listen back")
}

test "a newer answer takes the place of the last, and has its own three seconds" {
  tab = open_tab("/")
  keep_beat(tab, 3, 800ms)
  keep_beat(tab, 1, 100ms)
  tab.press("t")
  wait(700ms)
  for key in ["k", "k"] {
    tab.press(key)
    keep_beat(tab, 1, 790ms)
  }

  tab.press("t")
  expect advice_on(tab) == just_enough
  keep_beat(tab, 1, 500ms)
  expect advice_on(tab) == too_wet
  wait(2800ms)
  expect advice_on(tab) == too_wet
  wait(200ms)
  expect advice_on(tab).starts_with("Pound in a steady beat")
}

test "a change of role, a new batch or carrying on drops a waiting taste and clears the answer" {
  tab = open_tab("/")
  keep_beat(tab, 2, 800ms)
  tab.press("t")
  keep_beat(tab, 1, 100ms)
  tab.press("t")
  expect advice_on(tab) == just_enough
  way = each("I turn", "Start over", "Carry on from here")
  if way == "Carry on from here" {
    tab.press_in("Listen back", "enter")
    tab.press_in("Pause", "enter")
    tab.type("Place in the take", "1750")
  }

  tab.press_in(way, "enter")
  tab.focus(css(".pad.main"))
  for _ in 0..4 {
    keep_beat(tab, 1, 50ms)
    expect advice_on(tab) != just_enough and advice_on(tab) != promise
    wait(750ms)
  }

  expect not Speaker.heard.has("nip")
}

// Pounds that many times, and presses T 0.1 s after the last blow.
fn taste_after(tab: BrowserTab, blows: Int, gap: Duration) {
  keep_beat(tab, blows - 1, gap)
  keep_beat(tab, 1, 100ms)
  tab.press("t")
}

// Keeps that beat up from one time after T until another. They're in milliseconds.
fn pound_on(tab: BrowserTab, gap: Int, from: Int, until: Int) {
  var time = from
  while time < until {
    since_beat = (time + 100) % gap
    if since_beat == 0 { tab.press("space") }
    next = min(time - since_beat + gap, until)
    wait((next - time) * 1ms)
    time = next
  }
}

test "after three seconds, a taste that has no room asks for a longer gap, and hides nothing" {
  set_time_limit(180s)
  tab = open_tab("/")
  tab.set_frame_rate(20)
  taste_after(tab, 11, 450ms)
  pound_on(tab, 450, 0, 2000)
  tab.press("t")
  pound_on(tab, 450, 2000, 2900)
  expect advice_on(tab) == promise
  pound_on(tab, 450, 2900, 3100)
  expect advice_on(tab) == "Ama needs a longer gap to taste it. Slow down."
  pound_on(tab, 450, 3100, 40_400)
  expect advice_on(tab) == "The fufu is ready. Serve it, or play on."
    and not Speaker.heard.has("nip")
  wait(1s)
  expect advice_on(tab) == just_enough
}

test "after three seconds, a taste doesn't hide that Ama has no room beside Kofi" {
  tab = open_tab("/")
  tab.set_frame_rate(20)
  tab.click("Second pestle")
  taste_after(tab, 11, 400ms)
  pound_on(tab, 400, 0, 2900)
  expect advice_on(tab) == promise
  pound_on(tab, 400, 2900, 3100)
  expect advice_on(tab)
    == "Ama won't risk her hand in those gaps. Slow down, or keep a steadier beat."
}

test "after three seconds, a taste doesn't hide the promise of a splash that was asked for later" {
  tab = open_tab("/")
  taste_after(tab, 11, 320ms)
  tab.press("k")
  pound_on(tab, 320, 0, 2900)
  expect advice_on(tab) == promise
  pound_on(tab, 320, 2900, 3100)
  expect advice_on(tab) == "Ama will splash in the next gap that's long enough."
}
