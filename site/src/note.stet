// What the music is made of.
import ./mortar { Blow, Move, Which }
import ./portion { Feel }

pub type Part = pounder | turner | second_pounder

pub fn part_with(pestle: Which) -> Part {
  if pestle == :first { :pounder } else { :second_pounder }
}

// A hand's sound depends on the feel of the whole dough.
pub type Sound = blow(Blow) | hand(Move, Feel) | tap

pub data Note { at: Int, part: Part, sound: Sound }
