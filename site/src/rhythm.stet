// Listens to the player's beats and predicts her next one. Times are in milliseconds.

// After a longer silence than this, she has stopped, and her next beat begins a new rhythm.
pub const longest_gap = 2500

const longest_cycle = 4
const remembered_gaps = 16

// How many of the latest gaps a guess is tried against.
const trials = 4

type Gap = Int where 0 <= it <= longest_gap

// How much too long a guess was.
type Error = Int where -longest_gap <= it <= longest_gap

pub type Rhythm { pub readonly last_beat: Int? = none, pub readonly gaps: List<Gap> = [] }
  claim @gaps.size <= 16
  claim if @last_beat is none { @gaps.is_empty() }

// The next beat is expected `gap` after the one at `from`, but may be up to `doubt` early.
pub data Forecast { from: Int, gap: Int, doubt: Size }

pub fn Forecast.expected(self) -> Int { @from + @gap }

pub fn Forecast.earliest(self) -> Int { @from + @gap - @doubt }

pub fn Rhythm.new() -> Rhythm { Rhythm {} }

// Whether no beat has been heard after that time.
pub spec fn Rhythm.is_before(self, time: Int) -> Bool { (@last_beat else time) <= time }

// Whether every gap that's remembered is that long.
pub spec fn Rhythm.is_steady(self, gap: Int) -> Bool {
  every it in @gaps { it == gap }
}

pub fn Rhythm.hear(edit self, now: Int) {
  proved require @is_before(now)
  claim @last_beat == now

  // It remembers the latest 16 gaps since the last silence of over 2.5 s.
  claim if old @last_beat is some(last) and now - last <= 2500 {
    @gaps == (old @gaps)[max(old @gaps.size - 15, 0)..] + [now - last]
  } else {
    @gaps.is_empty()
  }

  if @last_beat is some(last) and now - last <= longest_gap {
    @gaps.push(now - last)
    if @gaps.size > remembered_gaps { _ = @gaps.remove(0) }
  } else {
    @gaps.clear()
  }

  @last_beat = now
}

// It takes three beats to make a rhythm. That may be a steady pulse, or a cycle of up to four
// uneven gaps, such as long, short, short, which is recognized once it has been played twice.
pub fn Rhythm.forecast(self) -> Forecast? {
  claim never panics
  claim terminates
  claim (result is none) == (@gaps.size < 2)

  // It counts from her last beat, and never promises a gap that she hasn't played.
  claim if result is some(it) { it.from == @last_beat and @gaps.has(it.gap) }

  // A steady pulse is predicted exactly, with no doubt.
  claim if result is some(it) and @is_steady(it.gap) { it.doubt == 0 }

  from = try @last_beat
  cycles = List.filled_by(min(@gaps.size / 2, longest_cycle), i => i + 1)
  cycle = try cycles.min_by(length => misfit(@gaps, length))

  // Only an early beat can catch a hand, so a late one adds no doubt.
  doubt = mean(errors(@gaps, cycle).map(error => max(error, 0)))
  Forecast { from, gap: guess(@gaps, cycle), doubt }
}

// The forecast, until the beat that it promised is a whole gap overdue.
pub fn Rhythm.current(self, now: Int) -> Forecast? {
  forecast = try @forecast()
  if now < forecast.expected() + forecast.gap { forecast } else { none }
}

// The gap to expect next, which is the last one again until there's a forecast.
pub spec fn Rhythm.next_gap(self) -> Int? {
  if @forecast() is some(it) { return it.gap }
  Int(try @gaps.last())
}

// The beat that's due within a sixth of a gap of `now`. Two beats are enough to go by.
pub fn Rhythm.beat_near(self, now: Int) -> Int? {
  claim terminates
  claim if @gaps.is_empty() { result is none }
  claim if result is some(beat) { @is_before(beat) }

  // Up to half a gap after the next beat, no other beat is near.
  claim if @next_gap() is some(gap) and @last_beat is some(last) and now <= last + gap + gap / 2 {
    result == if (now - last - gap).abs() <= gap / 6 { some(last + gap) } else { none }
  }

  forecast = @forecast()
  gap = forecast?.gap else try @gaps.last()
  slack = gap / 6
  var beat = (try @last_beat) + gap

  // A beat that's in little doubt goes on through a rest.
  is_steady = forecast is some(it) and it.doubt < slack
  while is_steady and beat + slack < now { beat += gap }
  if (now - beat).abs() <= slack { beat } else { none }
}

// When the first of her last `count` beats was, if this rhythm has that many.
pub fn Rhythm.start_of_last(self, count: Int) -> Int? {
  if count > @gaps.size + 1 { return none }
  (try @last_beat) - @gaps[@gaps.size + 1 - count..].sum()
}

// The middle one of the last three gaps at this point of the cycle, which ignores a single stumble.
// Of two, it's the shorter, since that's the safer mistake.
fn guess(gaps: [Gap], cycle: Int) -> Gap {
  proved require 1 <= cycle <= gaps.size <= remembered_gaps
  claim never panics
  claim gaps.has(result)

  alike = [1, 2, 3].filter_map(back => gaps.get(gaps.size - back * cycle)).sorted()
  alike[(alike.size - 1) / 2]
}

// A longer cycle has to fit clearly better, or it would be found in every wobble. So its error
// counts for more, but only in proportion, since one that fits exactly has to win.
fn misfit(gaps: [Gap], cycle: Int) -> Int {
  proved require 1 <= cycle < gaps.size <= remembered_gaps
  claim never panics

  (mean(errors(gaps, cycle).map(it => it.abs())) + 1) * (6 + cycle)
}

// How much too long this cycle's guess would have been, for each of the latest gaps.
fn errors(gaps: [Gap], cycle: Int) -> List<Error> {
  proved require 1 <= cycle < gaps.size <= remembered_gaps
  claim never panics
  claim 1 <= result.size <= trials
  claim if every gap in gaps { gap == gaps[0] } {
    every error in result { error == 0 }
  }

  first = max(gaps.size - trials, cycle)
  List.filled_by(gaps.size - first, i => guess(gaps[..first + i], cycle) - gaps[first + i])
}

fn mean(numbers: [Int]) -> Int {
  proved require 1 <= numbers.size <= remembered_gaps
  proved require every it in numbers { 0 <= it <= longest_gap }
  claim never panics
  claim 0 <= result <= longest_gap
  claim if every it in numbers { it == 0 } { result == 0 }

  numbers.sum() / numbers.size
}

pub fn Rhythm.beats_a_minute(self) -> Int? {
  if @gaps.size < 2 { return none }
  gap = max(mean(@gaps[max(@gaps.size - 6, 0)..]), 1)
  (60_000 + gap / 2) / gap
}
