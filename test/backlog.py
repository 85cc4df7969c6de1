#!/usr/bin/env python3
"""Checks that notes don't pile up while the browser keeps the page silent."""
import sys

sys.dont_write_bytecode = True
from support.chromium import open_site

# Each sound that's started during a silence adds 1 to a signal while it plays. `heard` gives 0 or 1
# for the most that has ever been, or 2 if it was more.
METERS = """
window.meters = []
const chain = (...nodes) => nodes.reduce((from, to) => from.connect(to))
const gain = gain => new GainNode(context, { gain })
const shaper = (...curve) => new WaveShaperNode(context, { curve })

// Whatever passes that level goes round a loop for ever, so a busy machine can't miss it.
const meterOver = level => {
  const loop = new DelayNode(context, { delayTime: 0.25 })
  const meter = new AnalyserNode(context, { fftSize: 32768 })
  chain(playing, gain(0.5 / level), shaper(0, 0, 0, 0, 1), loop, loop, meter)
  return { meter, loop }
}
window.started = 0
const start = AudioBufferSourceNode.prototype.start
AudioBufferSourceNode.prototype.start = function (...times) {
  window.context = this.context
  if (context.state != "running") {
    window.playing ??= gain(1)
    if (!meters.length) meters.push(meterOver(0.5), meterOver(1.5))
    chain(this, gain(1000), shaper(1, 0, 1), playing)
    started += 1
  }
  return start.apply(this, times)
}
window.heard = () => meters.filter(({ meter }) => {
  const samples = new Float32Array(32768)
  meter.getFloatTimeDomainData(samples)
  return samples.some(it => it > 0.1)
}).length
"""


def touch(tab, ending):
    """Puts a finger on the picture, and then lifts it or has the browser cancel it."""
    tab.call("Input.dispatchTouchEvent", type="touchStart", touchPoints=[{"x": 200, "y": 280}])
    tab.call("Input.dispatchTouchEvent", type=ending, touchPoints=[])


def heard_on_waking(tab, wake):
    """Ends the silence, and measures how many of the sounds from it are heard at once."""
    assert tab.evaluate("context.state") == "suspended", "there's no silence to end"
    tab.wait_until("context.state == 'running'", "the sound doesn't wake", meanwhile=wake)
    later = tab.evaluate("context.currentTime") + 1
    tab.wait_until(f"context.currentTime > {later}", "the sound doesn't run")
    return tab.evaluate("heard()")


# Any touch pounds, but only one that lifts lets the sound start. Its blow should still be heard.
with open_site(METERS) as tab:
    tab.call("Emulation.setDeviceMetricsOverride", width=390, height=740, deviceScaleFactor=1, mobile=True)
    tab.call("Emulation.setTouchEmulationEnabled", enabled=True)
    tab.wait_until("started >= 5", "no touch pounds", meanwhile=lambda: touch(tab, "touchCancel"))
    count = heard_on_waking(tab, lambda: touch(tab, "touchEnd"))
    assert count > 0, "the first tap isn't heard"
    assert count == 1, "sounds pile up during some canceled touches"


def play_unheard(tab):
    """Waits until the partners have played five more notes."""
    tab.evaluate("window.seen = new Set(document.querySelectorAll('.echo')), window.before = seen.size")
    more = "document.querySelectorAll('.echo').forEach(it => seen.add(it)), seen.size - before >= 5"
    tab.wait_until(more, "the partners don't play")


# Whoever plays, and whichever kind of silence it is, at most one note waits for it to end. A click
# that a script makes doesn't let the sound start.
with open_site(METERS) as tab:
    for label in ["Second pestle", "Just listen"]:
        tab.click(label)
    tab.evaluate("document.querySelectorAll('.pad:not(.main)').forEach(it => it.click())")
    play_unheard(tab)
    count = heard_on_waking(tab, lambda: tab.press("l"))
    assert count <= 1, "sounds pile up before the sound starts"

    tab.evaluate("meters.length = 0, playing = null, context.suspend()")
    play_unheard(tab)
    count = heard_on_waking(tab, lambda: tab.press("l"))
    assert count <= 1, "sounds pile up during an interruption"
