// Drawings as plain values. A path is written as it is in SVG.

// Red, green and blue, as in 0xff8800.
pub type Color = Int where 0 <= it <= 0xffffff

pub const ink: Color = 0x14191f
pub const paper: Color = 0xfff6e0
pub const good: Color = 0x6fe3a1
pub const risky: Color = 0xffb938
pub const refused: Color = 0xff6f5e

pub fn mix(from: Color, to: Color, share: F64) -> Color {
  var mixed = 0
  for shift in [16, 8, 0] {
    (a, b) = (F64((from >> shift) & 0xff), F64((to >> shift) & 0xff))
    mixed = mixed * 256 + (a + (b - a) * share).round().to_int_clamped(0, 255)
  }

  mixed
}

expect mix(0x000000, 0xff8040, 0.5) == 0x804020

pub type Shape =
  | fill(color: Color, path: Text)
  | line(color: Color, width: F64, path: Text)
  | wash(top: Color, bottom: Color, from_y: F64, to_y: F64, path: Text)

pub fn box(x: F64, y: F64, width: F64, height: F64) -> Text {
  "M{x} {y} h{width} v{height} h{-width} Z "
}

// A box with round corners, which is centred on (x, y).
pub fn plate(x: F64, y: F64, width: F64, height: F64, corner: F64) -> Text {
  (across, down, arc) = (width - 2.0 * corner, height - 2.0 * corner, "a{corner} {corner} 0 0 1")
  "M{x - across / 2.0} {y - height / 2.0} h{across} {arc} {corner} {corner} v{down} "
    + "{arc} {-corner} {corner} h{-across} {arc} {-corner} {-corner} v{-down} {arc} {corner} {-corner} Z "
}

pub fn oval(x: F64, y: F64, across: F64, down: F64) -> Text {
  "M{x - across} {y} a{across} {down} 0 1 0 {2.0 * across} 0 a{across} {down} 0 1 0 {-2.0 * across} 0 Z "
}

pub fn circle(x: F64, y: F64, radius: F64) -> Text { oval(x, y, radius, radius) }

// Joins the paths that `part` gives for 0, 1, 2 and so on.
pub fn repeated(count: Int, part: fn(F64) -> Text) -> Text {
  var path = ""
  for at in 0..count { path.add(part(F64(at))) }
  path
}
