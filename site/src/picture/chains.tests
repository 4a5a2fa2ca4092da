import ../rules/dealing { HeapNumber, deal }
import ../rules/game { Game }
import ../rules/samples { positions }
import ./layout { poses }

test "no ring covers another, however the heap settles" (number: HeapNumber, picks: [u8; 8]) {
  for game in positions(Game { heap: deal(number), turn: :left, limit: 100 }, picks, :lifts_first) {
    placed = poses(game.heap)
    rings = bows(game.heap, placed).map((hook, bow) => curve(hook, placed, bow).ring)
    for at, ring in rings {
      expect rings[..at].all(other => other.distance_to(ring) >= 2.0 * ring_radius)
    }
  }
}

test "a chain runs from the piece that pulls, through its ring, to the piece that hangs" {
  placed = [Pose { at: point(400, 100) }, Pose { at: point(0, 100) }]
  drawn = curve(Hook { from: 1, to: 0 }, placed, point(0, 20))
  expect [drawn.at(0.0), drawn.at(0.5), drawn.at(1.0)]
    == [point(36, 90), point(200, 110), point(364, 90)]
  expect drawn.heading(0.5).abs() < 0.001
}
