// The parts of the picture that never move: the town at dusk, the drained canal and the gantry.
import ./geometry { bank_y, beam_y, bed_y, height, left_wall, right_wall, width, wobble }
import ./shapes { Color, Shape, box, circle, ink, mix, oval, repeated }

pub fn backdrop() -> List<Shape> { sky() + town() + canal() + mud() + banks() + gantry() }

fn sky() -> List<Shape> {
  [
    :wash(0x27405e, 0xb9808a, 0.0, 190.0, box(0.0, 0.0, width, 191.0)),
    :wash(0xb9808a, 0xf8c384, 190.0, 300.0, box(0.0, 190.0, width, 180.0)),
    :fill(0xffe3a8, circle(842.0, 242.0, 46.0)),
    :line(0x7d6f8a, 13.0, "M170 120 h150 M230 137 h140 M880 108 h130 M840 125 h110"),
    :line(0xdc9f8e, 9.0, "M730 198 h120 M800 211 h130 M300 196 h70"),
    :line(0x3a3f58, 2.0, "M450 120 q8 -8 14 1 q6 -9 14 -3 M492 143 q6 -6 10 1 q5 -7 11 -2"),
  ]
}

fn town() -> List<Shape> {
  far_roofs = repeated(20, n => box(n * 60.0, 272.0 + 20.0 * wobble_at(n), 61.0, 110.0))
  chimneys = "M392 350 l5 -170 h13 l5 170 Z M760 350 l4 -135 h10 l4 135 Z M640 290 l16 -92 l16 92 Z"
  gasholder = "M470 294 v-66 h100 v66 M495 228 v66 M520 228 v66 M545 228 v66 M470 250 h100"
  var shapes: List<Shape> = [:fill(0x9a7080, far_roofs + chimneys), :line(0x9a7080, 3.0, gasholder)]
  for (x, bays, top) in [
    (0.0, 6, 192.0), (176.0, 5, 240.0), (925.0, 4, 250.0), (1046.0, 6, 182.0),
  ] {
    shapes.append(warehouse(x, bays, top))
  }

  shapes
}

fn wobble_at(n: F64) -> F64 { wobble(n.to_int_clamped()) }

fn warehouse(x: F64, bays: Int, top: F64) -> List<Shape> {
  span = 28.0 * F64(bays) + 12.0
  var shapes: List<Shape> = [
    :fill(0x5f4a60, "M{x} {bank_y} V{top} l{span / 2.0} -30 l{span / 2.0} 30 V{bank_y} Z"),
  ]
  for floor in 0..4 {
    y = top + 14.0 + 36.0 * F64(floor)
    for bay in 0..bays {
      left = x + 14.0 + 28.0 * F64(bay)
      color: Color = if wobble_at(left + 7.0 * y) > 0.5 { 0xf3c57e } else { 0x4b3c53 }
      shapes.push(:fill(color, "M{left} {y + 18.0} v-12 a6 6 0 0 1 12 0 v12 Z"))
    }
  }

  shapes
}

// The far wall is kept dark and quiet, so that the scrap stands out against it.
fn canal() -> List<Shape> {
  wall = box(left_wall, bank_y - 12.0, right_wall - left_wall, height)
  var joints = ""
  for row in 0..19 {
    y = bank_y + 26.0 * F64(row)
    start = left_wall + 31.0 * F64(row % 2)
    joints.add(
      "M{left_wall} {y} H{right_wall} " + repeated(15, n => "M{start + 62.0 * n} {y} v26 ")
    )
  }

  weed = repeated(61, n => "M{left_wall + 15.0 * n + 6.0} 406 v{16.0 + 12.0 * wobble_at(n)} ")
  [
    :wash(0x35464e, 0x1a272d, bank_y, bed_y, wall),
    :line(0x1f2d34, 1.2, joints),
    :line(0x33503f, 7.0, "M{left_wall} 404 H{right_wall} " + weed),
    :fill(0x6b6670, box(left_wall, bank_y - 14.0, right_wall - left_wall, 12.0)),
  ]
}

fn banks() -> List<Shape> {
  bank(0.0) + bank(right_wall) + [Shape.line(0x2b2622, 4.0, ladder(left_wall - 44.0))] + heron()
}

fn bank(left: F64) -> List<Shape> {
  var shapes: List<Shape> = [:fill(0x2c2826, box(left, bank_y, left_wall, height))]
  for row in 0..14 {
    depth = F64(row) / 14.0
    var x = left
    for share in if row % 2 == 0 { [0.4, 0.35, 0.25] } else { [0.22, 0.38, 0.4] } {
      stone = mix(mix(0x776a5e, 0x94826e, wobble_at(x + 31.0 * F64(row)).abs()), 0x27322e, depth)
      y = bank_y + 14.0 + 38.0 * F64(row)
      shapes.push(:fill(stone, box(x + 1.5, y, left_wall * share - 3.0, 35.0)))
      x += left_wall * share
    }
  }

  shapes + [Shape.fill(0xb3a38b, box(left - 5.0, bank_y, left_wall + 10.0, 12.0))]
}

fn ladder(x: F64) -> Text {
  "M{x} 364 V{bed_y} M{x + 26.0} 364 V{bed_y} " + repeated(17, n => "M{x} {382.0 + 26.0 * n} h26 ")
}

// It stands on the far towpath, and wonders where the water went.
fn heron() -> List<Shape> {
  [
    :line(0x3a3445, 1.8, "M992 336 v-22 M997 336 l2 -11 l-4 -11"),
    :fill(0xb9bccb, "M982 296 q16 -4 30 20 q-24 4 -30 -20 Z"),
    :line(0xd9dbe4, 4.0, "M986 299 q-9 -6 -2 -13 q4 -8 -4 -8"),
    :line(0xf0b64f, 2.0, "M978 278 l-12 5"),
  ]
}

fn mud() -> List<Shape> {
  bumps = repeated(15, n => "q31 {-9.0 + 7.0 * wobble_at(n)} 62 0 ")
  puddles =
    oval(330.0, 840.0, 70.0, 5.0) + oval(610.0, 846.0, 44.0, 4.0) + oval(860.0, 839.0, 86.0, 5.0)
  [
    :wash(
      0x4d3f2e,
      0x2c241b,
      bed_y - 20.0,
      height,
      "M{left_wall} {bed_y - 12.0} {bumps} V{height} H{left_wall} Z",
    ),
    :fill(0x7d7078, puddles),
  ]
}

fn gantry() -> List<Shape> {
  (top, bottom) = (beam_y - 30.0, beam_y)
  legs = "M14 {top} V{bank_y} M{width - 14.0} {top} V{bank_y}"
  braces = "M14 130 L80 {bottom} M{width - 14.0} 130 L{width - 80.0} {bottom}"
  lattice = "M14 {bottom} " + repeated(20, _ => "l29.3 -30 l29.3 30 ")
  rails = "M0 {top} H{width} M0 {bottom} H{width}"
  [
    :line(ink, 8.0, lattice + braces),
    :line(0xb9862d, 4.0, lattice + braces),
    :line(ink, 14.0, legs + rails),
    :line(0xe2a93b, 9.0, legs + rails),
  ]
}
