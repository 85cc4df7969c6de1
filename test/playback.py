#!/usr/bin/env python3
"""Checks that the built page plays back and saves just what was heard, and saves a full take."""
import array
import os
import sys
import tempfile
import time
import wave

sys.dont_write_bytecode = True
from support.chromium import open_site
from support.offline import CLOCK, ENCODER, decode

RATE = 44_100

# The loudspeaker renders offline, with its first sound at 2 s. Its clock wobbles as a real one does.
RECORDER = f"const rate = {RATE}" + """
window.started = []
window.frozen = null
window.AudioContext = class extends OfflineAudioContext {
  constructor() { super(2, 16 * rate, rate); window.speaker = this }
  get state() { return "running" }
  get currentTime() { return frozen ?? (now + (window.wobble ? now % 13 : 0)) / 1000 }
}
const { start, stop } = AudioBufferSourceNode.prototype
AudioBufferSourceNode.prototype.start = function (when) {
  if (this.context != speaker) return start.call(this, when)
  window.first ??= when
  started.push(Object.assign(this, { when }))
  start.call(this, when - first + 2)
}
AudioBufferSourceNode.prototype.stop = function () {
  started = started.filter(it => it != this)
  stop.call(this)
}
const connect = AudioBufferSourceNode.prototype.connect
AudioBufferSourceNode.prototype.connect = function (panner) {
  this.pan = panner.pan.value
  return connect.call(this, panner)
}
window.takeNotes = () => started.splice(0).map(it => ({
  at: it.when,
  sound: [it.pan, it.playbackRate.value, it.buffer.getChannelData(0).reduce((sum, x) => sum + x * x)],
}))
window.finish = async () => {
  const recording = await speaker.startRendering()
  return [0, 1].map(side => encode(recording.getChannelData(side)))
}
"""


def shows(text):
    return f"document.body.innerText.includes({text!r})"


def save(tab, meanwhile=lambda: None):
    """Presses Save sound, and returns the two sides of the file that's downloaded."""
    with tempfile.TemporaryDirectory() as folder:
        tab.call("Page.setDownloadBehavior", behavior="allow", downloadPath=folder)
        tab.click("Save sound")
        meanwhile()
        deadline = time.monotonic() + 90
        while os.listdir(folder) != ["fufu.wav"]:
            assert time.monotonic() < deadline, "fufu.wav isn't downloaded"
            time.sleep(0.05)
        with wave.open(os.path.join(folder, "fufu.wav")) as file:
            assert file.getparams()[:3] == (2, 2, RATE), "it isn't 16-bit stereo at 44,100"
            samples = array.array("h", file.readframes(file.getnframes()))
            assert len(samples) == 2 * file.getnframes(), "the header has the wrong length"
    assert -32_000 < min(samples) and max(samples) < 32_000, "the file clips"
    return samples[::2], samples[1::2]


def listen_to_partners(tab, ms, frame):
    for label in ["Second pestle", "Just listen"]:
        tab.click(label)
    tab.evaluate(f"pass({ms}, {frame})")


def sounds(notes):
    return [it["sound"] for it in notes]


def check_playback_keeps_time(tab, live):
    tab.evaluate("wobble = true")
    tab.click("Listen back")
    tab.evaluate("pass(14_000, 100)")
    again = tab.evaluate("takeNotes()")
    assert sounds(again) == sounds(live), "the playback has other notes"
    lags = [one["at"] - other["at"] for one, other in zip(again, live)]
    assert max(lags) - min(lags) < 0.0001, "the playback is out of time"


def check_pauses_lose_nothing(tab, live):
    tab.click("Play")
    for _ in range(20):
        tab.evaluate("pass(500)")
        tab.click("Pause")
        tab.click("Play")
    tab.evaluate("pass(4000)")
    assert sounds(tab.evaluate("takeNotes()")) == sounds(live), "a pause loses or doubles a note"


def check_interruption_leaves_no_backlog(tab):
    # The audio's clock stops during an interruption.
    tab.evaluate("frozen = speaker.currentTime")
    tab.click("Play")
    tab.evaluate("pass(14_000)")
    assert len(tab.evaluate("takeNotes()")) <= 4, "notes pile up during an interruption"


def check_failed_save_is_reported(tab):
    tab.evaluate("""
      mix = OfflineAudioContext.prototype.startRendering
      OfflineAudioContext.prototype.startRendering = () => Promise.reject(new DOMException())
    """)
    tab.click("Save sound")
    tab.wait_until(shows("The sound couldn't be saved."), "the page doesn't say that saving failed")
    tab.evaluate("OfflineAudioContext.prototype.startRendering = mix")


def save_while_starting_over(tab):
    """Holds the mixing back until a new batch has begun, and returns the two sides of the file."""
    tab.evaluate("""
      mix = OfflineAudioContext.prototype.startRendering
      go = Promise.withResolvers()
      OfflineAudioContext.prototype.startRendering = function () { return go.promise.then(() => mix.call(this)) }
    """)

    def start_over():
        assert tab.evaluate(shows("Saving…")), "the button doesn't say that it's saving"
        for label in ["Saving…", "Back to the mortar", "Start over"]:
            tab.click(label)
        tab.evaluate("pass(1000).then(go.resolve)")

    return save(tab, start_over)


def check_file_is_what_was_heard(saved, live, heard):
    length = live[-1]["at"] - live[0]["at"] + 1
    assert abs(len(saved[0]) - length * RATE) < 1, "the file isn't as long as the take"
    for side, wanted in zip(saved, heard):
        # What was heard starts at 2 s, and the limiter holds it back by 6 ms.
        worst = max(abs(x / 32_767 - y) for x, y in zip(side, wanted[2 * RATE + 264 :]))
        assert worst < 0.005, f"the file differs from what was heard by {worst}"


def check_short_take():
    """It's long enough to be mixed in two pieces."""
    with open_site(CLOCK + ENCODER + RECORDER) as tab:
        listen_to_partners(tab, 12_000, 20)
        live = tab.evaluate("takeNotes()")
        heard = [decode(side) for side in tab.evaluate("finish()")]
        assert len(live) > 40, "the partners didn't play"

        check_playback_keeps_time(tab, live)
        check_pauses_lose_nothing(tab, live)
        check_interruption_leaves_no_backlog(tab)
        check_failed_save_is_reported(tab)
        saved = save_while_starting_over(tab)
    check_file_is_what_was_heard(saved, live, heard)


def check_longest_take():
    """The partners play for six minutes, and each pad is drummed as well."""
    with open_site(CLOCK) as tab:
        tab.evaluate("document.querySelector('[aria-label=Sound]').click()")
        listen_to_partners(tab, 1000, 250)
        tab.evaluate("""(async () => {
          for (let beat = 0; beat < 360; beat++) {
            document.querySelectorAll(".pad:not(.main)").forEach(it => it.click())
            await pass(1000, 250)
          }
        })()""")
        tab.click("Listen back")
        tab.click("Pause")
        assert tab.evaluate(shows("/ 5:00")) and tab.evaluate(shows("Only the first five minutes"))
        began = time.monotonic()
        left, right = save(tab)
        print(f"five minutes were saved in {time.monotonic() - began:.1f} s")
    assert len(left) // RATE == 300, "the file isn't five minutes long"
    for second in range(300):
        assert max(left[second * RATE : (second + 1) * RATE]) > 3000, f"second {second} is silent"


if __name__ == "__main__":
    check_short_take()
    check_longest_take()
