import test_tabs { css, open_tab }
import ./helpers { FakeSpeaker }
import ./speaker { Speaker }
import ./portion
import ./point

test "each column spans its highest and lowest samples" {
  var samples = List.filled(100, F32(0.25))
  samples[5] = 0.5
  samples[71] = -1.0
  path = outline(samples)
  expect path.starts_with("M 0,-50 1,-25 2,0 ") and path.ends_with(" 2,0 1,-25 0,100 Z")
}

test "the page draws the sound of the last blow" with test_tabs, Speaker = FakeSpeaker {} {
  tab = open_tab("/")
  expect tab.attribute(css(".waveform path"), "d") == outline([])
  tab.press("space")
  feel = portion.Feel { portions: 6, wood: 25, lumps: 100, water: 30, stretch: 0 }
  samples = voice.samples(:blow(Blow { pestle: :first, aim: point.middle, feel }))
  expect tab.attribute(css(".waveform path"), "d") == outline(samples)
}
