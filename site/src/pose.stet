// Where each pestle, hand and joint is in the picture of the courtyard.
import math { pi }
import ./mortar { Pestle, Reach }
import ./point

// A place in the picture.
pub data Spot { x: F64, y: F64 }

pub fn spot(x: F64, y: F64) -> Spot { Spot { x, y } }

pub fn Spot.toward(self, other: Spot, share: F64) -> Spot {
  spot(@x + (other.x - @x) * share, @y + (other.y - @y) * share)
}

pub fn Spot.xy(self) -> Text { "{@x.to_fixed(1)} {@y.to_fixed(1)}" }

// The middle of the mortar's floor, and the size of a millimeter across it and into it.
pub const floor = Spot { x: 450.0, y: 368.0 }
pub const across = 0.62
pub const into = 0.29

// How a pounder who faces right stands. `bend` goes from 0 with the pestle raised to 1 as it lands.
pub data Pounding {
  foot: Spot,
  tilt: F64,
  low_hand: Spot,
  high_hand: Spot,
  hip: Spot,
  shoulder: Spot,
  bend: F64,
}

// Kofi is drawn in a mirror, so `facing` is -1 for him, and otherwise 1.
pub fn pounding(pestle: Pestle, facing: F64) -> Pounding {
  // Like a bouncing ball, the pestle is slow at the top and fast at the bottom.
  lift = (F64(pestle.height) / F64(mortar.top) * pi / 2.0).sin()
  bend = 1.0 - lift
  landing = spot(floor.x + facing * F64(pestle.aim.x) * across, floor.y + F64(pestle.aim.y) * into)
  foot = landing.toward(spot(424.0, floor.y - 108.0), lift)
  overhead = spot(414.0, foot.y - 400.0)
  Pounding {
    foot,
    tilt: (overhead.x - foot.x).atan2(400.0).to_degrees(),
    low_hand: foot.toward(overhead, 0.27),
    high_hand: foot.toward(overhead, 0.39),
    hip: spot(296.0, 268.0).toward(spot(286.0, 282.0), bend),
    shoulder: spot(310.0, 166.0).toward(spot(330.0, 190.0), bend),
    bend,
  }
}

// The hand turns by `twist` degrees as it goes up to the mouth.
pub data Turning { hand: Spot, shoulder: Spot, lean: F64, twist: F64, has_morsel: Bool }

// Where the arm joins the hand.
pub fn Turning.wrist(self) -> Spot {
  (sin, cos) = (@twist.to_radians().sin(), @twist.to_radians().cos())
  spot(@hand.x + 12.0 * cos + 2.0 * sin, @hand.y + 12.0 * sin - 2.0 * cos)
}

const resting_hand = Spot { x: 572.0, y: 338.0 }
const eating_hand = Spot { x: 611.0, y: 305.0 }

// A morsel takes this long to reach her mouth, where the hand stays for as long again.
const eating_ms = 160

// The hand is over the dough only during its reach. `since_tap` is the time since she tapped the
// rim, and `since_pinch` since her hand came out with a pinch, which is negative until it has.
pub fn turning(reach: Reach?, since_tap: Int?, since_pinch: Int?, now: Int) -> Turning {
  lean = reach.map(it => depth(it, now)) else 0.0
  tapping = since_tap.map(ms => max(1.0 - F64(ms) / 140.0, 0.0)) else 0.0
  eating = since_pinch.map(ms => raised(ms)) else 0.0
  outside = resting_hand.toward(eating_hand, eating).toward(spot(562.0, 366.0), tapping)
  inside = reach.map(it => working_hand(it, now)) else outside
  Turning {
    hand: outside.toward(inside, lean),
    shoulder: spot(650.0, 308.0).toward(spot(612.0, 314.0), lean),
    lean,
    twist: 110.0 * eating * (1.0 - tapping) * (1.0 - lean),
    has_morsel: since_pinch is some(ms) and -mortar.withdraw_ms <= ms < 2 * eating_ms,
  }
}

// How far the hand has gone toward her mouth, from 0 to 1.
fn raised(since_pinch: Int) -> F64 {
  (F64(min(since_pinch, 3 * eating_ms - since_pinch)) / F64(eating_ms)).clamp(0.0, 1.0)
}

fn depth(reach: Reach, now: Int) -> F64 {
  going_in = F64(now - reach.since + 10) / 40.0
  coming_out = F64(reach.until - now) / F64(mortar.withdraw_ms)
  min(going_in, coming_out).clamp(0.0, 1.0)
}

fn working_hand(reach: Reach, now: Int) -> Spot {
  if reach.move == :splash { return spot(500.0, floor.y - 18.0) }
  if reach.move == :pinch { return spot(496.0, floor.y - 4.0) }
  angle = F64(now - reach.since) / 70.0
  spot(488.0 - 12.0 * angle.sin(), floor.y + 7.0 * angle.cos())
}

const half_arm = 70.0

// An elbow hangs below the line from the shoulder to the hand, by more as the two get nearer.
pub fn elbow(shoulder: Spot, hand: Spot) -> Spot {
  (dx, dy) = (hand.x - shoulder.x, hand.y - shoulder.y)
  span = max(dx.hypot(dy), 1.0)
  sag = max(half_arm * half_arm - span * span / 4.0, 0.0).sqrt().copysign(dx) / span
  midway = shoulder.toward(hand, 0.5)
  spot(midway.x - dy * sag, midway.y + dx * sag)
}

expect elbow(spot(0.0, 0.0), spot(112.0, 0.0)) == spot(56.0, 42.0)
expect elbow(spot(0.0, 0.0), spot(-112.0, 0.0)) == spot(-56.0, 42.0)

test "a pestle that's clear of a hand is drawn above it" (
  x: i16,
  y: i16,
  move: mortar.Move,
  now: u8,
) {
  pestle = Pestle { height: mortar.clearance, aim: point.inside(F64(x), F64(y)) }
  hand = turning(Reach { move, since: 0, until: 1000 }, none, none, 30 + Int(now)).hand
  expect pounding(pestle, each(1.0, -1.0)).foot.y < hand.y - 15.0
}
