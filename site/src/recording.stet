// The take, which is the recording of a batch. A place is a time in it, in milliseconds.
import ./note { Note, Sound }
import ./work { Work }

const longest_rest_ms = 3000
const tail_ms = 1000
const capacity_ms = 300_000

pub data KeptNote { place: Int, sound: Sound }

// The work as a note or a control left it. Only ticks come between one mark and the next, so every
// moment can be worked out again from the mark before it.
data Mark { place: Int, work: Work }

pub type Take {
  pub readonly notes: List<KeptNote> = [],

  // Whether a note has been left out, for coming after the first five minutes.
  pub readonly is_cut: Bool = false,

  // The work just before the first note.
  start: Work,
  marks: List<Mark> = [],
}
  // It begins at its first note, and has only those of its first five minutes.
  claim if @notes.first() is some(first) { first.place == 0 }
  claim every note in @notes { 0 <= note.place < 300_000 }

  // The notes are in order, and no rest between them is over three seconds.
  claim every later in 0..@notes.size {
    every earlier in 0..later { @notes[earlier].place <= @notes[later].place }
  }
  claim every i in 1..@notes.size { @notes[i].place - @notes[i - 1].place <= 3000 }

  // The last mark is where the take's clock has got to.
  claim @marks.is_empty() == @notes.is_empty()
  claim every mark in @marks { mark.place >= 0 }
  claim if @notes.last() is some(last) and @marks.last() is some(mark) {
    last.place <= mark.place <= last.place + 3000
  }

pub fn Take.new(work: Work) -> Take { Take { start: work } }

pub fn Take.is_empty(self) -> Bool { @notes.is_empty() }

pub fn Take.length(self) -> Int { @notes.last().map(last => last.place + tail_ms) else 0 }

// The notes from one place up to another.
pub fn Take.notes_in(self, from: Int, until: Int) -> List<KeptNote> {
  require from <= until
  claim every note in result { @notes.has(note) and from <= note.place < until }

  @notes[@count_before(from)..@count_before(until)]
}

fn Take.count_before(self, place: Int) -> Size {
  claim result <= @notes.size
  claim every i, note in @notes { (i < result) == (note.place < place) }

  @notes.partition_point(note => note.place < place)
}

// However the take is cut into stretches, they have each of its notes once, and in order.
pub proof fn stretches_join(recorded: Take, from: Int, middle: Int, until: Int) {
  require from <= middle <= until
  claim recorded.notes_in(from, middle) + recorded.notes_in(middle, until)
    == recorded.notes_in(from, until)
  claim recorded.notes_in(0, recorded.length()) == recorded.notes
}

// Takes in the work as it now is, and the notes that have just been played in it.
pub fn Take.record(edit self, work: Work, played: [Note]) {
  require @is_cut or (@marks.last()?.work.duet.now else work.duet.now) <= work.duet.now
  spec now = old @place_of(work.duet.now)

  // Each note is added, with its sound, until one comes after five minutes.
  claim @is_cut == (old @is_cut or (now >= 300_000 and not played.is_empty()))
  claim @notes.size == old @notes.size + if @is_cut { 0 } else { played.size }
  claim @notes[..old @notes.size] == old @notes
  claim every i, note in played {
    @is_cut or @notes[old @notes.size + i] == KeptNote { place: now, sound: note.sound }
  }

  // This work is what's gone back to from any later place, and earlier places keep what they had.
  claim every place: Int {
    if not @is_cut and (place > now or @is_empty()) {
      identical(@recorded_before(place), work)
    } else {
      identical(@recorded_before(place), old @recorded_before(place))
    }
  }

  if @is_cut { return }
  if @is_empty() and played.is_empty() {
    @start = work
    return
  }

  place = @place_of(work.duet.now)
  if place >= capacity_ms and not played.is_empty() {
    @is_cut = true
    return
  }

  @notes.append(played.map(note => KeptNote { place, sound: note.sound }))
  if @marks.last()?.place == place { _ = @marks.pop() }
  @marks.push(Mark { place, work })
}

// The take's clock starts at the first note, and stops once a rest is as long as it may be.
fn Take.place_of(self, now: Int) -> Int {
  last = @notes.last() else return 0
  mark = @marks[@marks.size - 1]
  min(mark.place + now - mark.work.duet.now, last.place + longest_rest_ms)
}

// The work that was last recorded before that place.
spec fn Take.recorded_before(self, place: Int) -> Work {
  @marks.last_where(it => it.place < place)?.work else @start
}

// The work as it was at that place, where a note at exactly that place is still to come.
pub fn Take.work_at(self, place: Int) -> Work {
  claim result.is_like(@recorded_before(place))

  mark = @marks.last_where(it => it.place < place) else return @start
  mark.work.after_silence(place - mark.place)
}

// Drops the take from that place on, and returns the work to carry on with.
pub fn Take.carry_on(edit self, place: Int) -> Work {
  require 0 <= place <= @length()

  // Every portion is just as it was, and so are the tally, the kept blows and the people.
  claim result.is_like(old @recorded_before(place))

  // Just the notes before that place are left.
  claim @notes == (old @notes)[..@notes.size] and not @is_cut
  claim every i, note in old @notes { (i < @notes.size) == (note.place < place) }

  var work = @work_at(place)
  work.carry_on()
  @notes.truncate(@count_before(place))
  @marks.retain(mark => mark.place < place)
  @is_cut = false
  if @notes.is_empty() { @start = work } else { @marks.push(Mark { place, work }) }
  work
}
