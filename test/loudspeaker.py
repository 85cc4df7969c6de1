#!/usr/bin/env python3
"""Records what the built page sends to the loudspeaker, and checks each sound in the recording."""
import math
import operator
import sys

sys.dont_write_bytecode = True
from support.chromium import open_site
from support.offline import CLOCK, ENCODER, decode

# The recording's rate isn't the page's, as on most devices.
RATE, PAGES_RATE = 48_000, 44_100
SLOT_SECONDS, SLOTS = 1.25, 16

# A frame is this short so that a partner's note is always put off a little.
FRAME_MS = 15

# The page gets a context that renders offline, so the recording is exact however busy the machine
# is. Its clock jumps as each sound starts, which gives every sound a slot of its own.
RECORDER = f"const rate = {RATE}, slot = {SLOT_SECONDS}, slots = {SLOTS}" + """
window.started = []
window.AudioContext = class extends OfflineAudioContext {
  constructor() { super(2, slots * slot * rate, rate); window.recorder = this }
  get state() { return "running" }
  get currentTime() { return (started.length + 1) * slot }
}
const start = AudioBufferSourceNode.prototype.start
AudioBufferSourceNode.prototype.start = function (when, ...rest) {
  started.push({ buffer: this.buffer, delay: when - recorder.currentTime })
  return start.call(this, when, ...rest)
}

window.finish = async () => {
  const recording = await recorder.startRendering()
  const side = (channel, i) => encode(
    recording.getChannelData(channel).subarray((i + 1) * slot * rate, (i + 2) * slot * rate))
  return started.map(({ buffer, delay }, i) =>
    ({ delay, samples: encode(buffer.getChannelData(0)), left: side(0, i), right: side(1, i) }))
}
"""


def dot(one, other):
    return sum(map(operator.mul, one, other))


class Sound:
    """The samples that the page made, and the two channels that came out."""

    def __init__(self, delay, samples, left, right):
        self.delay = delay
        self.samples, self.left, self.right = map(decode, [samples, left, right])
        self.both = [a + b for a, b in zip(self.left, self.right)]
        assert max(map(abs, self.both)) > 0.2, "a sound is silent or faint"
        assert max(map(abs, self.left + self.right)) < 1, "a sound clips"

        # The limiter holds every sound back by 6 ms.
        self.onset = (delay + 0.006) * RATE

    def pan(self):
        """From -1 on the left to 1 on the right, measured before the first echo."""
        left, right = (it[int(self.onset) :][: RATE * 40 // 1000] for it in [self.left, self.right])
        return math.atan2(dot(right, right) ** 0.5, dot(left, left) ** 0.5) * 4 / math.pi - 1

    def likeness(self, pitch):
        """1 if what came out is just the samples at that pitch, starting on time."""
        step = pitch * PAGES_RATE / RATE
        wanted = [self.sample_at((i - self.onset) * step) for i in range(len(self.both))]
        return dot(wanted, self.both) / math.sqrt(dot(wanted, wanted) * dot(self.both, self.both))

    def sample_at(self, place):
        if not 0 <= place < len(self.samples) - 1:
            return 0
        i, part = int(place), place % 1
        return self.samples[i] * (1 - part) + self.samples[i + 1] * part

    def expect(self, name, pitch, pans):
        # The limiter and the echoes cost a few hundredths, and a pitch that's 1% out costs a tenth.
        assert self.likeness(pitch) > 0.95, f"{name} isn't its samples at {pitch:.2f} of their pitch"
        assert any(abs(self.pan() - it) < 0.005 for it in pans), f"{name} is panned to {self.pan()}"

    def expect_as_drawn(self, name, path):
        """waveform.tests checks that the page draws the samples of the last blow's feel."""
        for corner in path.split()[1:201]:
            x, y = map(int, corner.split(","))
            highest = max(self.samples[72 * x : 72 * (x + 1)], default=0)
            assert abs(y + 100 * highest) <= 0.5, f"{name} doesn't have the samples that are drawn"


def pass_frames(tab):
    tab.evaluate(f"pass({10 * FRAME_MS}, {FRAME_MS})")


def play(tab, keys, sounds):
    """Presses the keys, waits for that many more sounds, and returns the waveform that's drawn."""
    count = tab.evaluate("started.length") + sounds
    for key in keys:
        tab.press(key)
    failure = f"{keys} didn't start {sounds} sounds"
    tab.wait_until(f"started.length == {count}", failure, meanwhile=lambda: pass_frames(tab))
    pass_frames(tab)
    return tab.evaluate("document.querySelector('.waveform path').getAttribute('d')")


def record():
    """Returns the player's four sounds, the partners' eight, and three waveforms that were drawn."""
    with open_site(CLOCK + ENCODER + RECORDER) as tab:
        # Two blows are too few for Ama to join in.
        drawn_right = play(tab, ["ArrowRight", "ArrowRight", " "], 1)
        drawn_left = play(tab, ["ArrowLeft"] * 6 + [" "], 1)
        play(tab, ["l"], 1)

        # Ama and Kofi each answer a quick turn with four blows, and then rest.
        tab.click("I turn")
        tab.click("Second pestle")
        drawn_last = play(tab, ["j"], 9)
        sounds = [Sound(**it) for it in tab.evaluate("finish()")]
    return sounds[:4], sounds[4:], [drawn_right, drawn_left, drawn_last]


def check_pitch_and_pan(players, partners):
    # A blow is panned by a 250th for each millimeter from the middle.
    right, left, tap, turn = players
    right.expect("the blow at 60 mm", pitch=1, pans=[0.24])
    left.expect("the blow at -120 mm", pitch=1, pans=[-0.48])
    tap.expect("the rim tap", pitch=1, pans=[0.3])
    turn.expect("the quick turn", pitch=1, pans=[0.3])
    for amas, kofis in zip(partners[::2], partners[1::2]):
        amas.expect("Ama's blow", pitch=1, pans=[-0.096, -0.16])
        kofis.expect("Kofi's blow", pitch=4 / 3, pans=[0.096, 0.16])


def check_waveforms(players, partners, drawn):
    assert len(set(drawn)) == 3, "different dough has the same sound"
    players[0].expect_as_drawn("the blow at 60 mm", drawn[0])
    players[1].expect_as_drawn("the blow at -120 mm", drawn[1])
    partners[-1].expect_as_drawn("Kofi's last blow", drawn[2])


def check_delays(players, partners):
    assert all(it.delay == 0 for it in players), "the player's note is put off"
    assert all(0.0049 < it.delay < 0.0201 for it in partners), "a partner's note isn't put off 5 to 20 ms"


def main():
    players, partners, drawn = record()
    check_pitch_and_pan(players, partners)
    check_waveforms(players, partners, drawn)
    check_delays(players, partners)


if __name__ == "__main__":
    main()
