// What a taste says of the dough.
import ./dough { Dough }
import ./portion { Percent }

pub table Verdict | words: Str {
  too_dry         | "Too dry. It needs a splash."
  just_enough     | "Just enough water."
  too_wet         | "Too wet. No more water for now."
}

// `at` is when it was given, in milliseconds.
pub data Answer { at: Int, verdict: Verdict }

pub fn verdict_on(dough: Dough) -> Verdict { verdict_for(dough.feel().water) }

table verdict_for(water: Percent) -> Verdict {
  0..=19   => :too_dry
  20..=65  => :just_enough
  66..=100 => :too_wet
}

expect [0, 19, 20, 65, 66, 100].map(water => verdict_for(water))
  == [:too_dry, :too_dry, :just_enough, :just_enough, :too_wet, :too_wet]
