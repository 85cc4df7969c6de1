// The take, which is the recording of a batch. A place is a time in it, in milliseconds.
import ./note { Note, Sound }
import ./work { Work }

const longest_rest_ms = 3000
const tail_ms = 1000
const capacity_ms = 300_000

pub data KeptNote { place: Int, sound: Sound }

// The work as a note or a control left it. Only ticks come between one mark and the next, so every
// moment can be worked out again from the mark before it.
data Mark { place: Int, work: Work }

pub type Take {
  pub readonly notes: List<KeptNote> = [],

  // Whether a note has been left out, for coming after the first five minutes.
  pub readonly is_cut: Bool = false,

  // The work just before the first note.
  start: Work,
  marks: List<Mark> = [],
}

pub fn Take.new(work: Work) -> Take { Take { start: work } }

pub fn Take.is_empty(self) -> Bool { @notes.is_empty() }

pub fn Take.length(self) -> Int { @notes.last().map(last => last.place + tail_ms) else 0 }

// The notes from one place up to another.
pub fn Take.notes_in(self, from: Int, until: Int) -> List<KeptNote> {
  @notes.filter(note => from <= note.place < until)
}

// Takes in the work as it now is, and the notes that have just been played in it.
pub fn Take.record(edit self, work: Work, played: [Note]) {
  if @is_cut { return }
  if @is_empty() and played.is_empty() {
    @start = work
    return
  }

  place = @place_of(work.duet.now)
  if place >= capacity_ms and not played.is_empty() {
    @is_cut = true
    return
  }

  @notes.append(played.map(note => KeptNote { place, sound: note.sound }))
  if @marks.last()?.place == place { _ = @marks.pop() }
  @marks.push(Mark { place, work })
}

// The take's clock starts at the first note, and stops once a rest is as long as it may be.
fn Take.place_of(self, now: Int) -> Int {
  last = @notes.last() else return 0
  mark = @marks[@marks.size - 1]
  min(mark.place + now - mark.work.duet.now, last.place + longest_rest_ms)
}

// The work as it was at that place, where a note at exactly that place is still to come.
pub fn Take.work_at(self, place: Int) -> Work {
  mark = @marks.last_where(it => it.place < place) else return @start
  mark.work.after_silence(place - mark.place)
}

// Drops the take from that place on, and returns the work to carry on with.
pub fn Take.carry_on(edit self, place: Int) -> Work {
  var work = @work_at(place)
  work.carry_on()
  @notes.retain(note => note.place < place)
  @marks.retain(mark => mark.place < place)
  @is_cut = false
  if @is_empty() { @start = work } else { @marks.push(Mark { place, work }) }
  work
}
