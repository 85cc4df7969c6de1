// What the music is made of.
import ./mortar { Blow, Move }
import ./portion { Feel }

pub type Part = pounder | turner | second_pounder

// A hand's sound depends on the feel of the whole dough.
pub type Sound = blow(Blow) | hand(Move, Feel) | tap

pub data Note { at: Int, part: Part, sound: Sound }
