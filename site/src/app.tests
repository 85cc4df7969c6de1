import test_tabs { becomes_true, css, open_blank_tab, open_tab, wait }
import ./helpers { FakeSpeaker, advice_on, keep_beat }
import ./speaker { Speaker }
import ./dough { Dough }
import ./mortar { Blow }
import ./note { Sound }
import ./point { Point }

with test_tabs, Speaker = FakeSpeaker {}

test "the first batch in README.md goes as it's told there" {
  set_time_limit(180s)
  tab = open_tab("/")
  tab.set_frame_rate(5)
  keep_beat(tab, 1, 600ms)
  expect tab.texts(css(".last-blow p")) == ["krak! The last blow hit 6 of 24 portions."]
  keep_beat(tab, 2, 600ms)
  expect Speaker.heard.last() == "pa" and advice_on(tab).starts_with("That was bare wood.")
  keep_beat(tab, 1, 600ms)
  expect advice_on(tab).starts_with("Ama has your beat.")
  keep_beat(tab, 76, 600ms)
  expect advice_on(tab) == "The fufu is ready. Serve it, or play on."

  tab.click("Serve it")
  played = Speaker.heard.size
  tab.click("Hear it come together")
  wait(4s)
  expect Speaker.heard[played..] is ["krak", _, _, _, _, "dumm"]
  for label in ["Listen back", "Save sound"] { tab.click(label) }
  expect becomes_true(10s, () => tab.downloads().map(it => it.name) == ["fufu.wav"])
  for label in ["Back to the mortar", "Make another"] { tab.click(label) }
  expect tab.texts(css(".readiness span")) == ["0%"]
}

test "a blow sounds at once, and the partner turns after the third" {
  tab = open_tab("/")
  wait(1s)
  expect Speaker.heard == []
  tab.press("space")
  expect Speaker.heard == ["krak"]
  wait(800ms)
  keep_beat(tab, 3, 800ms)
  expect Speaker.heard == ["krak", "tok", "tok", "pa", "krak", "pata", "pata"]
}

test "the speaker is given each blow's pestle and place, and the feel of the dough there" {
  tab = open_tab("/")
  tab.click("Second pestle")
  for key in ["right", "right", "up"] { tab.press(key) }
  keep_beat(tab, 3, 900ms)

  var dough = Dough(), expected = List<Sound>()
  aim = Point { x: 60, y: -30 }
  for _ in 0..3 {
    expected.push(:blow(Blow { pestle: :first, aim, feel: dough.strike(aim) }))
  }

  // Kofi goes for the dough on his side that the player hasn't touched.
  beside = Point { x: 40, y: 36 }
  expected.push(:blow(Blow { pestle: :second, aim: beside, feel: dough.strike(beside) }))
  dough.turn(6)
  expect Speaker.sounds == expected + [:hand(:turn, dough.feel())]
}

test "each pad plays once, by pointer, by its key or by Enter" {
  set_time_limit(120s)
  tab = open_tab("/")
  tab.click("I turn")
  way = each("pointer", "key", "enter")
  for (label, key) in [
    ("Turn", "space"), ("Quick turn", "j"), ("Splash", "k"), ("Rim tap", "l"), ("Taste", "t"),
  ] {
    match way {
      "pointer" => tab.click(label)
      "key" => tab.press(key)
      else => tab.press_in(label, "enter")
    }

    wait(210ms)
  }

  expect Speaker.heard.filter(it => it != "krak") == ["pa", "pata", "plish", "tik", "nip"]
}

test "the partner holds the pestle until the turner lets go, however that happens" {
  set_time_limit(120s)
  tab = open_tab("/")
  tab.set_frame_rate(20)
  tab.click("I turn")
  way = each("key", "pointer", "slide off", "picture", "leave the window")
  if way is "pointer" | "slide off" {
    tab.point_at("Turn", 20.0, 20.0)
    tab.pointer_down()
  } else if way == "picture" {
    tab.point_at(css(".scene"), 450.0, 200.0)
    tab.pointer_down()
    tab.point_at(css(".scene"), 450.0, 600.0)
  } else {
    tab.key_down("space")
    tab.hover("Turn")
    tab.hover("Splash")
  }

  wait(5s)
  expect Speaker.heard == ["pa"] and tab.count(css(".pad.down")) == 1
  match way {
    "key" => tab.key_up("space")
    "pointer" | "picture" => tab.pointer_up()
    "slide off" => tab.point_at("Splash", 20.0, 20.0)
    else => {
      tab.hide()
      tab.show()
    }
  }

  wait(300ms)
  expect Speaker.heard == ["pa", "krak"] and tab.count(css(".pad.down")) == 0
}

test "the player's notes aren't put off, but a partner's are evened out between frames" {
  tab = open_tab("/")
  keep_beat(tab, 3, 800ms)
  expect Speaker.delays[..3] == [0.0, 0.0, 0.0] and 3.0 < Speaker.delays[3] <= 20.0
}

test "a key that's held down pounds only once" {
  tab = open_tab("/")
  tab.key_down("space")
  wait(500ms)
  tab.key_repeat("space")
  wait(500ms)
  tab.key_up("space")
  expect Speaker.heard == ["krak"]
}

test "a browser's shortcut isn't taken for a pad" {
  tab = open_tab("/")
  tab.press("ctrl+l")
  expect Speaker.heard == []
}

test "Space plays after a switch is clicked, but presses a switch that was reached by keyboard" {
  tab = open_tab("/")
  tab.click("Second pestle")
  tab.press("space")
  expect Speaker.heard == ["krak"] and tab.attribute("Second pestle", "aria-pressed") == "true"
  tab.press_in("Second pestle", "space")
  expect Speaker.heard == ["krak"] and tab.attribute("Second pestle", "aria-pressed") == "false"
}

test "the partners play by themselves until the listener takes the pestle" {
  tab = open_tab("/")
  tab.click("Just listen")
  wait(2250ms)
  expect Speaker.heard.size == 4 and Speaker.heard.last() == "pa"
  tab.click("Take the pestle")
  wait(5s)
  expect Speaker.heard.size == 5 and tab.attribute("I pound", "aria-pressed") == "true"
}

test "a blow waits for Ama's hand, even as the player takes the pestle or starts over" {
  tab = open_tab("/")
  tab.press_in("Just listen", "enter")
  wait(2150ms)
  if each(false, true) { tab.press_in("Start over", "enter") }
  tab.press_in("Take the pestle", "space")
  wait(30ms)
  expect Speaker.heard[3..] == ["pa"]
  wait(70ms)
  expect Speaker.heard[3..] == ["pa", "krak"]
}

test "nothing is heard while the sound is off" {
  tab = open_tab("/")
  tab.click("Sound")
  keep_beat(tab, 3, 800ms)
  expect Speaker.heard == []
  tab.click("Sound")
  tab.press("l")
  expect Speaker.heard == ["tik"]
}

test "Kofi's blow never lands if he's sent away while it's being held" {
  tab = open_tab("/")
  tab.click("I turn")
  tab.click("Second pestle")
  tab.key_down("space")
  wait(700ms)
  tab.press_in("Second pestle", "enter")
  tab.key_up("space")
  wait(250ms)
  expect Speaker.heard == ["pa", "krak"]
}

test "on a phone, the pads are on the first screen, and a finger plays each once" {
  tab = open_blank_tab()
  tab.add_touch_screen()
  tab.resize(each(360, 390), 740)
  tab.visit("/")
  expect not tab.overflows_horizontally(css("html"))
  pads = tab.bounding_box(css(".pads"))
  expect pads.y + pads.height <= 740.0
  tab.tap("Pound")
  tab.tap("Rim tap")
  expect Speaker.heard == ["krak", "tik"]
}

test "nothing that's pressed at random makes the page panic" {
  set_time_limit(120s)
  tab = open_tab("/")
  tab.set_frame_rate(4)
  tab.run_random_steps(60)
  expect tab.count(css(".dot")) == 24
}
