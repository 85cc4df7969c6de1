import test_tabs { BrowserTab, becomes_true, css, open_tab, wait }
import ./helpers { FakeSpeaker, keep_beat, time_on }
import ./speaker { Speaker }

with test_tabs, Speaker = FakeSpeaker {}

// The loudest sample on either side, from one time to another in milliseconds.
fn peak(file: [u8], from: Int, until: Int) -> Int {
  var loudest = 0
  for at in 44 + from * 441 / 10 * 4..44 + until * 441 / 10 * 4 by 2 {
    sample = Int(i16.wrap(file.le16(at) else panic("the file is too short")))
    loudest = max(loudest, sample.abs())
  }

  loudest
}

test "Ama's nip is in the saved sound, and a press of T meanwhile isn't" {
  set_time_limit(120s)
  tab = open_tab("/")
  tab.set_frame_rate(10)
  tab.press_in("Just listen", "enter")
  wait(3300ms)
  tab.press("t")
  wait(2300ms)
  tab.press_in("Listen back", "enter")
  tab.press("t")
  tab.press_in("Save sound", "enter")
  expect becomes_true(10s, () => tab.downloads().size == 1)
  file = tab.downloads()[0].body

  // The blow before it has died away, and a turn's slap would be louder.
  expect peak(file, 3200, 3238) < 500 and 4000 < peak(file, 3240, 3260) < 8000
}

test "two taps that were far apart are saved three seconds apart, with the sound off" {
  set_time_limit(120s)
  tab = open_tab("/")
  tab.set_frame_rate(4)
  tab.click("Sound")
  tab.press("l")
  wait(20s)
  tab.press("l")
  tab.click("Listen back")
  wait(5s)
  expect Speaker.cued.map(it => (it.sound, it.place)) == [(:tap, 0), (:tap, 3000)]
  expect time_on(tab) == "0:04 / 0:04"
  tab.click("Sound")
  tab.click("Save sound")
  expect becomes_true(10s, () => tab.downloads().size == 1)
  file = tab.downloads()[0]
  expect file.name == "fufu.wav" and file.body.size == 44 + 4 * 44_100 * 4
  expect peak(file.body, 0, 5) > 8000 and peak(file.body, 3000, 3005) > 8000
  expect peak(file.body, 1000, 2995) == 0 and Speaker.cued.size == 2
}
