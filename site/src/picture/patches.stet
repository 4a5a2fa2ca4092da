// Shares the picture out among the rings, so that each has the points that are nearest to it.
import ./geometry { Point, height, point, width }

// The corners of a ring's patch, in order round it. `middles` has every ring's, and may have its
// own.
pub fn patch(middle: Point, middles: [Point]) -> List<Point> {
  var corners: List<Point> = [point(0, 0), point(width, 0), point(width, height), point(0, height)]
  for other in middles {
    if other != middle { corners = cut(corners, middle, other) }
  }

  corners
}

// The part of a convex shape that's at least as near to `middle` as to `other`.
fn cut(corners: [Point], middle: Point, other: Point) -> List<Point> {
  (border, outward) = (middle.toward(other, 0.5), other - middle)
  var kept = List<Point>()
  for at, from in corners {
    to = corners[(at + 1) % corners.size]
    (from_past, to_past) = ((from - border).along(outward), (to - border).along(outward))
    if from_past <= 0.0 { kept.push(from) }
    if from_past * to_past < 0.0 {
      kept.push(from.toward(to, from_past / (from_past - to_past)))
    }
  }

  kept
}
