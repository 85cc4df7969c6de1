// Places on the floor of the mortar, in millimeters from its middle. y grows toward the viewer.

pub type Millimeters = Int where -1000 <= it <= 1000

pub data Point { x: Millimeters = 0, y: Millimeters = 0 }

pub const middle = Point {}

// The radius of the mortar's floor.
pub const floor_radius = 160

// The middle of a portion or a pestle can't get nearer to the wall than this allows.
pub const reach_radius = 130

pub fn Point.is_within(self, radius: Millimeters, other: Point) -> Bool {
  (dx, dy) = (@x - other.x, @y - other.y)
  dx * dx + dy * dy <= radius * radius
}

pub fn Point.distance(self, other: Point) -> F64 { F64(@x - other.x).hypot(F64(@y - other.y)) }

// The nearest place to (x, y) that the wall allows.
pub fn inside(x: F64, y: F64) -> Point {
  scale = min(1.0, F64(reach_radius) / max(x.hypot(y), 1.0))
  Point { x: whole(x * scale), y: whole(y * scale) }
}

// Rounding toward zero never carries a point through the wall.
fn whole(length: F64) -> Millimeters { length.trunc().to_int_clamped(-reach_radius, reach_radius) }

pub fn polar(radius: F64, angle: F64) -> Point {
  inside(radius * angle.cos(), radius * angle.sin())
}

// Moves straight away from `source`. A point that's right on it goes to the right.
pub fn Point.pushed_from(self, source: Point, length: F64) -> Point {
  angle = F64(@y - source.y).atan2(F64(@x - source.x))
  inside(F64(@x) + length * angle.cos(), F64(@y) + length * angle.sin())
}

// Turns about the middle, and multiplies the distance from it by `scale`.
pub fn Point.swept(self, angle: F64, scale: F64) -> Point {
  polar(@distance(middle) * scale, F64(@y).atan2(F64(@x)) + angle)
}

expect inside(30.0, -40.0) == Point { x: 30, y: -40 }
expect inside(300.0, -400.0) == Point { x: 78, y: -104 }
expect Point { x: 10 }.pushed_from(middle, 25.0) == Point { x: 35 }

test "no point is put beyond the wall" (x: i16, y: i16) {
  expect inside(F64(x), F64(y)).is_within(reach_radius, middle)
}
