// Who plays each part.
import ./duet { Role }
import ./note { Part }

pub table Person | title: Str | color: Literal {
  you            | "You"      | "#f2b23e"
  ama            | "Ama"      | "#4cc3ae"
  kofi           | "Kofi"     | "#f2775a"
  esi            | "Esi"      | "#c39bf0"
}

pub table person(role: Role, part: Part) -> Person {
  _         | :second_pounder => :kofi
  :pounder  | :pounder        => :you
  :turner   | :turner         => :you
  :listener | :pounder        => :esi
  _         | _               => :ama
}
