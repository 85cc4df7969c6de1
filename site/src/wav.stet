// The bytes of a WAV file in 16-bit stereo. A frame is one sample for each side.

pub const frames_a_second = 44_100
const frame_size = 4

pub fn frames_in(ms: Int) -> Int { ms * frames_a_second / 1000 }

pub fn header(frame_count: Int) -> List<u8> {
  size = u32(frame_count * frame_size)
  var bytes = List<u8>()
  bytes.extend("RIFF")
  bytes.put_le32(size + 36)
  bytes.extend("WAVEfmt ")
  bytes.put_le32(16)

  // Plain samples, in two channels.
  bytes.put_le16(1)
  bytes.put_le16(2)
  bytes.put_le32(frames_a_second)
  bytes.put_le32(frames_a_second * frame_size)
  bytes.put_le16(frame_size)
  bytes.put_le16(16)
  bytes.extend("data")
  bytes.put_le32(size)
  bytes
}

pub fn frames(left: [F32], right: [F32]) -> List<u8> {
  require left.size == right.size

  var bytes = List<u8>()
  for i in 0..left.size {
    bytes.put_le16(u16.wrap(level(left[i])))
    bytes.put_le16(u16.wrap(level(right[i])))
  }

  bytes
}

// The limiter keeps nearly everything below this. A peak that gets past it is rounded off.
const knee = 0.9

fn level(sample: F32) -> Int {
  size = F64(sample).abs()
  over = (size - knee) / (1.0 - knee)
  eased = if over > 0.0 { knee + (1.0 - knee) * over / (1.0 + over) } else { size }
  (eased.copysign(F64(sample)) * 32_767.0).round().to_int() else panic("a sample isn't a number")
}

expect [F32(0.0), 0.25, -0.9].map(level) == [0, 8192, -29_490]
expect frames([0.25], [-0.25]) == [0x00, 0x20, 0x00, 0xE0]

test "a peak that's far too loud is rounded off, and not cut off" {
  levels = [F32(0.9), 0.95, 1.0, 1.1, 2.0, 8.0].map(level)
  for i in 1..levels.size { expect levels[i - 1] < levels[i] < 32_767 }
  expect level(-8.0) == -level(8.0)
}
