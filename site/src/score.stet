// A record of what has just been played. Times are in milliseconds.
import ./mortar { Blow, Mortar, Reach }
import ./note { Note }

pub const remembered_ms = 4500

pub data Entry { key id: Int, note: Note }

pub data Score {
  entries: List<Entry> = [],

  // Each time that a hand was in the mortar.
  stays: List<Reach> = [],
  last_blow: Blow? = none,

  // The last time that a pestle was kept waiting by a hand.
  last_hold: Int? = none,
  next_id: Int = 0,
}

pub fn Score.add(edit self, note: Note) {
  @entries.push(Entry { id: @next_id, note })
  @next_id += 1
  if note.sound is :blow(blow) { @last_blow = blow }
}

// A stay is seen at every tick, since a hand may linger or be snatched away.
pub fn Score.watch(edit self, mortar: Mortar, now: Int) {
  reach = mortar.hand else return
  if mortar.is_holding(:first) { @last_hold = now }
  if @stays.last()?.since == reach.since { _ = @stays.pop() }
  @stays.push(reach)
}

pub fn Score.forget(edit self, now: Int) {
  @entries.retain(entry => entry.note.at >= now - remembered_ms)
  @stays.retain(reach => reach.until >= now - remembered_ms)
}
