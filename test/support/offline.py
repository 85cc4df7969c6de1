"""What a script needs to record the page exactly, however busy the machine is."""
import array
import base64

# The page's time only passes in `pass`, a frame at a time.
CLOCK = """
let now = 0, draws = []
performance.now = () => now
Object.defineProperty(Event.prototype, "timeStamp", { get: () => now })
window.requestAnimationFrame = draw => draws.push(draw)
window.pass = async (ms, frame = 20) => {
  for (const end = now + ms; now < end; ) {
    now += frame
    draws.splice(0).forEach(draw => draw(now))
    await scheduler.yield()
  }
}
"""

# The page's `encode` turns samples into text, which `decode` reads.
ENCODER = """
const encode = samples => btoa(Array.from(new Uint8Array(samples.slice().buffer),
  byte => String.fromCharCode(byte)).join(""))
"""


def decode(text):
    return array.array("f", base64.b64decode(text))
