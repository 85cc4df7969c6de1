import test_tabs { css, open_tab, role, wait }

// The other page tests use a fake speaker. This one runs in Chromium, with the real one.
test "the browser's audio takes every kind of sound" with test_tabs {
  set_time_limit(120s)
  tab = open_tab("/")
  tab.set_frame_rate(10)
  tab.click("I turn")
  tab.click("Second pestle")
  for key in ["space", "j", "k", "l"] {
    tab.press(key)
    wait(700ms)
  }

  expect tab.count(css(".lane .stay")) == 3 and tab.count(css(".lane .blow")) >= 6
  expect tab.count(role(:alert)) == 0
}
