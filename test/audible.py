#!/usr/bin/env python3
"""Listens at the end of the built page's real audio, where a page test can't."""
import sys

sys.dont_write_bytecode = True
from support.chromium import open_site

# Whatever is connected to the loudspeaker also goes to a meter.
METER = """
const connect = AudioNode.prototype.connect
AudioNode.prototype.connect = function (to, ...rest) {
  if (to instanceof AudioDestinationNode) {
    window.meter ??= new AnalyserNode(this.context, { fftSize: 32768 })
    connect.call(this, meter)
  }
  return connect.call(this, to, ...rest)
}
window.peak = () => {
  const samples = new Float32Array(32768)
  window.meter?.getFloatTimeDomainData(samples)
  return Math.max(...samples.map(Math.abs))
}
"""

with open_site(METER) as tab:
    tab.wait_until("peak() > 0.1", "a rim tap isn't heard", meanwhile=lambda: tab.press("l"))
    tab.wait_until("peak() < 0.001", "the sound never dies away")

    # A browser may suspend the sound, as for a phone call.
    tab.evaluate("meter.context.suspend()")
    tab.wait_until("peak() > 0.1", "no press wakes the sound", meanwhile=lambda: tab.press("l"))
