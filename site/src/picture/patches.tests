import ../rules/dealing { HeapNumber, deal }
import ../rules/game { Game }
import ../rules/samples { positions }
import ./targets { targets }

test "a lone ring has the whole picture, and two have a side each" {
  (left, right) = (point(100, 300), point(300, 300))
  expect patch(left, [left]) == [point(0, 0), point(1200, 0), point(1200, 860), point(0, 860)]
  expect patch(left, [left, right]) == [point(0, 0), point(200, 0), point(200, 860), point(0, 860)]
}

// Whether a point is on the inner side of every edge, give or take rounding.
fn encloses(corners: [Point], at: Point) -> Bool {
  for index, from in corners {
    (edge, way) = (corners[(index + 1) % corners.size] - from, at - from)
    if edge.x * way.y - edge.y * way.x < -0.001 { return false }
  }

  corners.size >= 3
}

// Even in a picture that's only 120 px wide, this is over a pixel.
const elbow_room = 12.0

test "all through a game, a ring's patch has the points nearest to it, and room round its middle" (
  number: HeapNumber,
  steps: [(u8, i8, i8); 12],
) {
  opening = Game { heap: deal(number), turn: :left, limit: 100 }
  for turn, game in positions(opening, steps.map(step => step.0), :mostly_lifts) {
    (_, right, down) = steps[turn]
    middles = targets(game.heap).filter(it => it.move is :snip(_)).map(it => it.middle)
    for middle in middles {
      corners = patch(middle, middles)
      at = middle + point(F64(right), F64(down)) * 0.25
      nearest_other = middles.filter(it => it != middle).map(it => it.distance_to(at)).min()
      lead = (nearest_other else width) - middle.distance_to(at)
      if lead.abs() > 0.001 { expect encloses(corners, at) == (lead > 0.0) }
      expect middles.count(it => it.distance_to(middle) < 2.0 * elbow_room) == 1
    }
  }
}
