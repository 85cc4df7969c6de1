// Makes a sound file of a take, by sending its notes through the same courtyard as the speaker
// does.
import browser
import worker
import ./recording { KeptNote }
import ./speaker
import ./voice
import ./wav { frames_in }

// A browser slows down with each note that it's given at once, so the take is mixed in pieces.
const piece_ms = 10_000

// Each piece starts this early, for the notes that ring on into it and so that the limiter settles.
const lead_ms = 2000

// The limiter holds every sound back by this long.
const limiter_ms = 6

// Gives none, or fails, if the browser can't do it.
pub fn file_of(notes: [KeptNote], length_ms: Int) -> File? {
  if not window.supports("OfflineAudioContext") { return none }
  var parts: List<Blob> = [Blob([wav.header(frames_in(length_ms))])]
  for from in 0..length_ms by piece_ms {
    parts.push(Blob([try await piece(notes, from, min(from + piece_ms, length_ms))]))
  }

  File(parts, "fufu.wav", type: "audio/wav")
}

// The slow parts are done by a worker, so that the player can go on meanwhile.
fn piece(notes: [KeptNote], from: Int, until: Int) -> List<u8>? {
  near = notes.filter(note => from - lead_ms <= note.place < until)
  samples = try await worker.run(() => near.map(note => voice.samples(note.sound)))
  skipped = frames_in(lead_ms + limiter_ms)
  context = OfflineAudioContext(2, skipped + frames_in(until - from), wav.frames_a_second)
  input = speaker.open_courtyard(context)
  for i, note in near {
    source = speaker.source_of(context, input, note.sound, samples[i])
    source.start(F64(note.place - from + lead_ms) / 1000.0)
  }

  mixed = await context.start_rendering()
  (left, right) = (mixed.get_channel_data(0).list(), mixed.get_channel_data(1).list())
  await worker.run(() => wav.frames(left[skipped..], right[skipped..]))
}
