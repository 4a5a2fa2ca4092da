// The picture's own units, in which y points down, and where the fixed things stand.
import ../rules/heap { Side, columns }

pub data Point { x: F64 = 0.0, y: F64 = 0.0 }
pub Point is vector

pub fn point(x: F64, y: F64) -> Point { Point { x, y } }
pub fn Point.distance_to(self, other: Point) -> F64 { (other.x - @x).hypot(other.y - @y) }
pub fn Point.toward(self, other: Point, share: F64) -> Point { self + (other - self) * share }
pub fn Point.along(self, direction: Point) -> F64 { @x * direction.x + @y * direction.y }

pub fn blend(from: F64, to: F64, share: F64) -> F64 { from + (to - from) * share }

// A number from -1 to 1 that looks random, but is always the same for the same seed.
pub fn wobble(seed: Int) -> F64 {
  ((F64(seed) * 12.9898 + 1.0).sin() * 4375.85).floor_mod(2.0) - 1.0
}

pub const width = 1200.0
pub const height = 860.0

pub const column_width = 64.0
pub const level_height = 100.0
pub const heap_left: F64 = (width - column_width * F64(columns)) / 2.0

pub const beam_y = 52.0
pub const parked_y = 142.0
pub const bank_y = 350.0
pub const bed_y = 822.0
pub const left_wall: F64 = heap_left - 10.0
pub const right_wall: F64 = width - left_wall

// Where each of a player's snips hangs on the wall of their bank, counting down from 0.
pub fn snip_at(side: Side, place: Int) -> Point {
  point(if side == :left { 50.0 } else { width - 50.0 }, bank_y + 62.0 + 68.0 * F64(place))
}

// The middle of a skip's rim.
pub fn skip_at(side: Side) -> Point {
  point(if side == :left { 82.0 } else { width - 82.0 }, bank_y - 62.0)
}
