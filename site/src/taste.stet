// What a taste says of the dough.
import ./dough { Dough }
import ./portion { Percent }

pub table Verdict | words: Str {
  too_dry         | "Too dry. It needs a splash."
  just_enough     | "Just enough water."
  too_wet         | "Too wet. No more water for now."
}

// `at` is when it was given, in milliseconds.
pub data Answer { at: Int, verdict: Verdict }

// This goes by the portions themselves, so that it doesn't follow a slip in how they're averaged.
pub spec fn Verdict.is_true_of(self, dough: Dough) -> Bool {
  water = dough.portions.sum(it => it.water)
  match self {
    :too_dry => water < 20 * 24
    :just_enough => 20 * 24 <= water < 66 * 24
    :too_wet => water >= 66 * 24
  }
}

pub fn verdict_on(dough: Dough) -> Verdict {
  claim result.is_true_of(dough)

  verdict_for(dough.feel().water)
}

table verdict_for(water: Percent) -> Verdict {
  0..=19   => :too_dry
  20..=65  => :just_enough
  66..=100 => :too_wet
}

expect [0, 19, 20, 65, 66, 100].map(water => verdict_for(water))
  == [:too_dry, :too_dry, :just_enough, :just_enough, :too_wet, :too_wet]
