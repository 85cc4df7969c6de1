// A record of what has just been played. Times are in milliseconds.
import ./mortar { Blow, Mortar, Reach }
import ./note { Note }
import ./rhythm { longest_gap }

pub const remembered_ms = 4500

// The advice looks back over four gaps, until the beat after them is a whole gap overdue.
const landings_ms = 6 * longest_gap

pub data Entry { key id: Int, note: Note }

pub data Score {
  entries: List<Entry> = [],

  // Each time that a hand was in the mortar.
  stays: List<Reach> = [],
  last_blow: Blow? = none,

  // When the first pestle landed, which is kept for longer than the entries are.
  first_landings: List<Int> = [],

  // The last time that a pestle was kept waiting by a hand.
  last_hold: Int? = none,
  next_id: Int = 0,
}

pub fn Score.add(edit self, note: Note) {
  @entries.push(Entry { id: @next_id, note })
  @next_id += 1
  if note.sound is :blow(blow) {
    @last_blow = blow
    if blow.pestle == :first { @first_landings.push(note.at) }
  }
}

// A stay is seen at every tick, since a hand may linger or be snatched away.
pub fn Score.watch(edit self, mortar: Mortar, now: Int) {
  reach = mortar.hand else return
  if mortar.is_holding(:first) { @last_hold = now }
  if @stays.last()?.since == reach.since { _ = @stays.pop() }
  @stays.push(reach)
}

pub fn Score.forget(edit self, now: Int) {
  @entries.retain(entry => entry.note.at >= now - remembered_ms)
  @first_landings.retain(time => time >= now - landings_ms)
  @stays.retain(reach => reach.until >= now - remembered_ms)
}
