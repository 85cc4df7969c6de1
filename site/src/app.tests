import test_tabs { css, open_tab, wait }
import ./helpers { FakeSpeaker, keep_beat }
import ./speaker { Speaker }

with test_tabs, Speaker = FakeSpeaker {}

test "a blow sounds at once, and the partner turns after the third" {
  tab = open_tab("/")
  wait(1s)
  expect Speaker.heard == []
  tab.press("space")
  expect Speaker.heard == ["krak"]
  wait(800ms)
  keep_beat(tab, 3, 800ms)
  expect Speaker.heard == ["krak", "tok", "tok", "pa", "krak", "pata", "pata"]
}

test "each pad plays once, by pointer, by its key or by Enter" {
  tab = open_tab("/")
  tab.click("I turn")
  way = each("pointer", "key", "enter")
  for (label, key) in [("Turn", "space"), ("Quick turn", "j"), ("Splash", "k"), ("Rim tap", "l")] {
    match way {
      "pointer" => tab.click(label)
      "key" => tab.press(key)
      else => tab.press_in(label, "enter")
    }

    wait(210ms)
  }

  expect Speaker.heard.filter(it => it != "krak") == ["pa", "pata", "plish", "tik"]
}

test "the partner holds the pestle until the turner lets go, however that happens" {
  tab = open_tab("/")
  tab.click("I turn")
  way = each("key", "pointer", "slide off", "leave the window")
  if way is "pointer" | "slide off" {
    tab.point_at("Turn", 20.0, 20.0)
    tab.pointer_down()
  } else {
    tab.key_down("space")
    tab.hover("Turn")
    tab.hover("Splash")
  }

  wait(5s)
  expect Speaker.heard == ["pa"] and tab.count(css(".pad.down")) == 1
  match way {
    "key" => tab.key_up("space")
    "pointer" => tab.pointer_up()
    "slide off" => tab.point_at("Splash", 20.0, 20.0)
    else => {
      tab.hide()
      tab.show()
    }
  }

  wait(300ms)
  expect Speaker.heard == ["pa", "krak"] and tab.count(css(".pad.down")) == 0
}

test "a browser's shortcut isn't taken for a pad" {
  tab = open_tab("/")
  tab.press("ctrl+l")
  expect Speaker.heard == []
}

test "Space plays after a switch is clicked, but presses a switch that was reached by keyboard" {
  tab = open_tab("/")
  tab.click("Second pestle")
  tab.press("space")
  expect Speaker.heard == ["krak"] and tab.attribute("Second pestle", "aria-pressed") == "true"
  tab.press_in("Second pestle", "space")
  expect Speaker.heard == ["krak"] and tab.attribute("Second pestle", "aria-pressed") == "false"
}

test "the partners play by themselves until the listener takes the pestle" {
  tab = open_tab("/")
  tab.click("Just listen")
  wait(2250ms)
  expect Speaker.heard.size == 4 and Speaker.heard.last() == "pa"
  tab.click("Take the pestle")
  wait(5s)
  expect Speaker.heard.size == 5 and tab.attribute("I pound", "aria-pressed") == "true"
}

test "nothing is heard while the sound is off" {
  tab = open_tab("/")
  tab.click("Sound")
  keep_beat(tab, 3, 800ms)
  expect Speaker.heard == []
  tab.click("Sound")
  tab.press("l")
  expect Speaker.heard == ["tik"]
}

test "a second pestle that's sent away while it's being held never lands" {
  tab = open_tab("/")
  tab.click("I turn")
  tab.click("Second pestle")
  tab.key_down("space")
  wait(700ms)
  tab.press_in("Second pestle", "enter")
  tab.key_up("space")
  wait(250ms)
  expect Speaker.heard == ["pa", "krak"]
}
