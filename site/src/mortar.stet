// The mortar, with its two pestles and the turner's hand. Whatever the players ask for, this file
// keeps the hand and the pestles apart. Times are in milliseconds.
import ./dough { Dough }
import ./point { Point }
import ./portion { Feel }

// Everything moves in ticks of this length, so nothing depends on the screen's frame rate.
pub const tick_ms = 5

// Heights are in millimeters above the dough.
pub const top = 240
pub const clearance = 80
pub type Height = Int where 0 <= it <= top

const lift_per_tick = 4

// A partner's swing can be seen coming. The player's lands at once, as the note of any instrument
// has to.
pub table Swing | fall_per_tick: Height {
  measured      | 10
  brisk         | 30
  instant       | top
}

pub data Pestle { height: Height = top, aim: Point = point.middle, swing: Swing? = none }

// The first pestle is the player's, Ama's or Esi's, as the roles have it. The second is Kofi's.
pub type Which = first | second

// The things that a hand can do inside the mortar, and how long each keeps it there.
pub table Move | length: Size {
  turn         | 200
  quick_turn   | 110
  splash       | 150
  pinch        | 200
}

// A hand needs this long to get out.
pub const withdraw_ms = 60

pub data Reach { move: Move, since: Int, until: Int }

pub data Blow { pestle: Which, aim: Point, feel: Feel }

pub type Mortar {
  pub readonly dough: Dough,
  pub readonly first: Pestle = Pestle {},
  pub readonly second: Pestle = Pestle {},
  pub readonly hand: Reach? = none,
}
  // While a hand is in the mortar, both pestles are well above it. Claims spell out README.md's
  // figures, so that they don't follow a slip in a constant.
  claim @hand is none or (@first.height >= 80 and @second.height >= 80)

pub fn Mortar.new() -> Mortar { Mortar { dough: Dough() } }

// Puts fresh chunks in place of the dough.
pub fn Mortar.refill(edit self) { @dough = Dough() }

pub fn Mortar.pestle(self, which: Which) -> Pestle {
  if which == :first { @first } else { @second }
}

// Whether that pestle would be falling, if it weren't for the hand.
pub fn Mortar.is_holding(self, which: Which) -> Bool {
  @hand is not none and @pestle(which).swing is not none
}

pub fn Mortar.is_open(self) -> Bool {
  @hand is none and @first.height >= clearance and @second.height >= clearance
}

// Whether the hand is out, and both pestles are clear of it and not on their way down.
pub spec fn Mortar.is_at_rest(self) -> Bool {
  @hand is none
    and every which: Which { @pestle(which).height >= 80 and @pestle(which).swing is none }
}

// Begins a swing. It lands in a later tick, once there's no hand in the way.
pub fn Mortar.swing(edit self, which: Which, aim: Point, swing: Swing) {
  match which {
    :first => @first = Pestle { height: @first.height, aim, swing }
    :second => @second = Pestle { height: @second.height, aim, swing }
  }
}

// Calls off the second pestle's swing, if it has begun one.
pub fn Mortar.rest_second(edit self) { @second.swing = none }

// Puts the hand in and makes its move. Returns false if the way isn't open.
pub fn Mortar.reach(edit self, move: Move, now: Int) -> Bool {
  claim result == old (@hand is none and @first.height >= 80 and @second.height >= 80)
  claim if result {
    @hand == Reach { move, since: now, until: now + move.length }
  }

  claim if not result { identical(self, old self) }
  claim if move == :pinch { identical(@dough, old @dough) }

  if not @is_open() { return false }
  @hand = Reach { move, since: now, until: now + move.length }
  match move {
    :turn => @dough.turn(6)
    :quick_turn => @dough.turn(3)
    :splash => @dough.splash()
    :pinch => {}
  }

  true
}

// Keeps the hand in for a little longer.
pub fn Mortar.linger(edit self, now: Int) {
  if edit @hand is some(reach) { reach.until = max(reach.until, now + withdraw_ms) }
}

// Takes the hand out as fast as it can go.
pub fn Mortar.snatch(edit self, now: Int) {
  if edit @hand is some(reach) { reach.until = min(reach.until, now + withdraw_ms) }
}

// Calls off both swings, and snatches the hand away.
pub fn Mortar.break_off(edit self, now: Int) {
  @first.swing = none
  @second.swing = none
  @snatch(now)
}

// Moves on by one tick, which ends at `now`, and returns the blow that landed, if any. A second
// pestle that's waiting for the first comes no lower.
pub fn Mortar.tick(edit self, now: Int, is_second_waiting: Bool = false) -> Blow? {
  // While a hand is in the mortar, no pestle lands, or even comes any lower.
  claim if @hand is not none {
    result is none and @first.height >= old @first.height and @second.height >= old @second.height
  }

  // The hand leaves when it's due to, and at no other time.
  claim @hand == (if old @hand is some(reach) and now < reach.until { old @hand } else { none })

  // Only a blow changes the dough, and it sounds the portions that were under its pestle.
  claim if result is none { identical(@dough, old @dough) }
  claim if result is some(blow) {
    blow.aim == @pestle(blow.pestle).aim
      and @pestle(blow.pestle).height == 0
      and blow.feel == portion.feel_of((old @dough.portions).filter(it => it.is_hit(blow.aim)))
  }

  // It works on each of those that's unfinished, and leaves the others alone.
  claim if result is some(blow) {
    every i, before in old @dough.portions {
      if not before.is_hit(blow.aim) {
        @dough.portions[i] == before
      } else if before.lumps > 0 or before.stretch < 100 {
        @dough.portions[i].lumps < before.lumps or @dough.portions[i].stretch > before.stretch
      }
    }
  }

  if @hand is some(reach) and now >= reach.until { @hand = none }
  is_clear = @hand is none
  if move_pestle(edit @first, is_clear) {
    return Blow { pestle: :first, aim: @first.aim, feel: @dough.strike(@first.aim) }
  }

  if is_clear and is_second_waiting { return none }
  if move_pestle(edit @second, is_clear) {
    return Blow { pestle: :second, aim: @second.aim, feel: @dough.strike(@second.aim) }
  }

  none
}

// Returns true if it lands. A pestle that may not fall is lifted back, but its swing still stands.
fn move_pestle(edit pestle: Pestle, may_fall: Bool) -> Bool {
  if may_fall and pestle.swing is some(swing) {
    pestle.height = max(pestle.height - swing.fall_per_tick, 0)
    if pestle.height > 0 { return false }
    pestle.swing = none
    return true
  }

  pestle.height = min(pestle.height + lift_per_tick, top)
  false
}

// How long that swing would take to land, if it began now.
pub fn Pestle.fall_ms(self, swing: Swing) -> Int { @height * tick_ms / swing.fall_per_tick }

// How long the swing that's under way has left, in whole ticks, if nothing holds it up.
pub fn Pestle.ms_to_land(self) -> Int? {
  swing = try @swing
  max(@height.ceil_div(swing.fall_per_tick), 1) * tick_ms
}
