import test_tabs { BrowserTab, css, open_tab, role, wait }
import ./helpers { FakeSpeaker, keep_beat }
import ./speaker { Speaker }

with test_tabs, Speaker = FakeSpeaker {}

fn target(tab: BrowserTab) -> (Text?, Text?) {
  (tab.attribute(css(".target"), "cx"), tab.attribute(css(".target"), "cy"))
}

// Portion i starts 26.5 × √(i + ½) mm from the middle, rounded down, so six are within 62 mm.
test "the first blow is reported as hitting the six portions that were marked" {
  tab = open_tab("/")
  expect tab.count(css(".dot")) == 24 and tab.count(css(".dot.under")) == 6
  expect tab.texts(css(".readiness > :is(h2, span)")) == ["Boiled chunks", "0%"]
  tab.press("space")
  expect tab.texts(css(".last-blow p")) == ["krak! The last blow hit 6 of 24 portions."]
  expect tab.texts(css(".gauge dt")) == ["Bare wood", "Lumps", "Water", "Stretch"]
  expect tab.texts(css(".gauge dd")) == ["25%", "100%", "30%", "0%"]

  // That crushed 86 of the 2,400 lumps.
  expect tab.texts(css(".readiness span")) == ["2%"]
}

test "a portion's mash, chunk and dot are all drawn where it lies" {
  tab = open_tab("/")
  for part in [
    ".portion:nth-child(2)", ".chunk.plantain:nth-of-type(3)", "circle.dot:nth-of-type(9)",
  ] {
    expect tab.attribute(css(".top-view {part}"), "style") is some(it) and it.contains("-23px 21px")
  }
}

test "with nobody turning, the pestle soon meets bare wood" {
  tab = open_tab("/")
  keep_beat(tab, 5, 200ms)
  expect tab.texts(css(".last-blow p")) == ["tok! The last blow hit 0 of 24 portions."]
  expect tab.texts(css(".gauge dd")) == ["100%", "0%", "0%", "0%"]
}

test "the arrow keys aim, as far as the wall, and only for a pounder" {
  tab = open_tab("/")
  for key in ["right", "right", "up"] { tab.press(key) }
  expect target(tab) == (some("60"), some("-30"))
  tab.press("down")
  for _ in 0..9 { tab.press("left") }
  expect target(tab) == (some("-130"), some("0"))
  marked = tab.count(css(".dot.under"))
  tab.press("space")
  expect tab.has_text(css(".last-blow p"), "hit {marked} of") and marked < 5

  tab.click("I turn")
  tab.press("right")
  tab.click("I pound")
  expect target(tab) == (some("-130"), some("0"))
}

test "the aim lasts through a change of role, and a new batch puts it back in the middle" {
  tab = open_tab("/")
  for key in ["right", "right", "up"] { tab.press(key) }
  for label in ["I turn", "I pound"] { tab.click(label) }
  expect target(tab) == (some("60"), some("-30"))
  tab.click("Start over")
  expect target(tab) == (some("0"), some("0"))
}

test "a press on the mortar strikes that place" {
  tab = open_tab("/")
  tab.point_at(role(:img, "The mortar from above"), 76.0, -38.0)
  tab.pointer_down()
  tab.pointer_up()
  (some(x), some(y)) = target(tab) else panic("the target has no place")
  expect x.to_int() is some(75..=77) and y.to_int() is some(-39..=-37)
  expect Speaker.heard.size == 1
}

test "a whole batch goes from knocks to thumps, and keeps its 24 portions" {
  set_time_limit(120s)
  tab = open_tab("/")
  tab.set_frame_rate(5)
  keep_beat(tab, 100, 600ms)
  wait(1s)
  expect tab.texts(css(".readiness > :is(h2, span)")) == ["Smooth fufu", "100%"]
  blows = Speaker.heard.filter(it => it is "tok" | "krak" | "tup" | "dumm")
  expect blows[..5].all(it => it is "tok" | "krak") and blows[90..].all(it => it == "dumm")
  expect tab.count(css(".top-view .portion")) == 24 and tab.count(css(".scene .portion")) == 24
}
