// Paints the brief things that mark a move: the cutters, and the money that a lift brought in.
import browser
import math { tau }
import ../rules/scrap { pounds }
import ./geometry { point, skip_at }
import ./pen { Pen, fill, line, placed, text_width, write }
import ./scene { Flourish }
import ./shapes { good, ink, plate, refused, repeated, risky }
import ./timing

pub fn paint_flourish(pen: Pen, flourish: Flourish) {
  match flourish {
    :cutters(at, progress) => placed(pen, at, () => paint_cutters(pen, progress))
    :takings(side, value, progress) => {
      at = skip_at(side) - point(0.0, 60.0 + 40.0 * progress)
      text = if value > 0 { "+{pounds(value)}" } else { pounds(value) }
      fill(pen, ink, plate(at.x, at.y, text_width(pen, text, 30) + 24.0, 42.0, 12.0))
      write(pen, text, at, 30, if value > 0 { good } else { refused })
    }
  }
}

fn paint_cutters(pen: Pen, progress: F64) {
  gape = 0.06 + 0.4 * max(1.0 - progress / timing.cuts, 0.0)
  pen.global_alpha = min(4.0 * (1.0 - progress), 1.0)
  for side in [-1.0, 1.0] {
    placed(pen, point(14.0, -14.0), angle: 0.8 + side * gape, () => {
      line(pen, ink, 13.0, "M0 28 V-72")
      line(pen, 0xdfe6ea, 8.0, "M0 28 V-20")
      line(pen, 0xe4523f, 8.0, "M0 -20 V-72")
    })
  }

  if progress > timing.cuts {
    reach = 110.0 * (progress - timing.cuts + 0.05)
    line(pen, risky, 3.0, repeated(9, n => {
      way = point((n * tau / 9.0).cos(), (n * tau / 9.0).sin())
      "M{way.x * reach} {way.y * reach} l{way.x * 12.0} {way.y * 12.0} "
    }))
  }

  pen.global_alpha = 1
}
