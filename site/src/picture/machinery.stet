// Paints the crane, the skips and the players' snips.
import browser
import ../rules/heap { Side }
import ../rules/ration { Stock }
import ./geometry { beam_y, point, skip_at, snip_at }
import ./pen { Pen, fill, line, placed, write }
import ./scene { Crane }
import ./shapes { Color, circle, good, ink, mix, paper, plate, refused, repeated }

table side_color(side: Side) -> Color {
  :left  => 0x4f9be0
  :right => 0xe56f50
}

pub fn paint_crane(pen: Pen, crane: Crane) {
  (x, y) = (crane.magnet.x, crane.magnet.y)
  line(
    pen,
    ink,
    3.0,
    "M{x - 12.0} {beam_y} L{x - 6.0} {y - 44.0} M{x + 12.0} {beam_y} L{x + 6.0} {y - 44.0}",
  )
  placed(pen, crane.magnet, () => paint_magnet(pen, side_color(crane.driver)))
  placed(pen, point(x, beam_y), () => paint_dial(pen, crane))
}

// The magnet takes the color of whoever is driving.
fn paint_magnet(pen: Pen, color: Color) {
  line(pen, ink, 3.0, "M-26 -22 L0 -42 L26 -22")
  solid(pen, 0xe2a93b, circle(0.0, -44.0, 8.0))
  solid(pen, color, "M-42 -7 Q-42 -27 -22 -27 H22 Q42 -27 42 -7 Z")
  solid(pen, 0xc3ced4, plate(0.0, -4.0, 92.0, 9.0, 3.0))
  fill(pen, paper, "M3 -25 l-9 10 h5 l-2 7 l9 -10 h-5 Z")
}

fn paint_dial(pen: Pen, crane: Crane) {
  solid(pen, 0x8695a0, circle(-36.0, -22.0, 10.0) + circle(36.0, -22.0, 10.0))
  solid(pen, 0xe2a93b, plate(0.0, 0.0, 112.0, 42.0, 8.0))
  fill(pen, ink, plate(0.0, 0.0, 98.0, 29.0, 5.0))
  color = if crane.is_overloaded() { refused } else if crane.reading > 0 { good } else { 0x8695a0 }
  write(pen, "{crane.reading} kg", point(0.0, 1.0), 21, color)
}

pub fn paint_skip(pen: Pen, side: Side) {
  color = side_color(side)
  placed(pen, skip_at(side), () => {
    solid(pen, color, "M-60 0 H60 V18 L42 61 H-42 L-60 18 Z")
    line(pen, mix(color, ink, 0.35), 3.0, repeated(4, n => "M{-33.0 + 22.0 * n} 10 V56 "))
    solid(pen, mix(color, paper, 0.35), plate(0.0, 2.0, 126.0, 10.0, 3.0))
  })
}

// Each snip of a ration is a pair of shears on a plate. Those that have been spent are faded.
pub fn paint_stock(pen: Pen, side: Side, stock: Stock) {
  for place in 0..stock.ration {
    placed(pen, snip_at(side, place), () => {
      pen.global_alpha = if place < stock.snips { 1.0 } else { 0.3 }
      fill(pen, ink, plate(0.0, 0.0, 58.0, 60.0, 10.0))
      line(pen, 0xdfe6ea, 5.0, "M-8 9 L12 -21 M8 9 L-12 -21")
      line(pen, side_color(side), 4.5, circle(-12.0, 15.0, 7.0) + circle(12.0, 15.0, 7.0))
    })
  }
}

fn solid(pen: Pen, color: Color, path: Str) {
  line(pen, ink, 5.0, path)
  fill(pen, color, path)
}
