// How each hook's chain is drawn. A chain has a ring partway along, which is where it's snipped.
import ../rules/heap { Heap }
import ../rules/tangle { Hook }
import ./geometry { Point, point }
import ./layout { Pose, tag_at }

pub const ring_radius = 13.0

// A curve from one piece to another, which passes through its ring.
pub data Curve { from: Point, ring: Point, to: Point }

pub fn Curve.at(self, share: F64) -> Point {
  control = @ring * 2.0 - @from.toward(@to, 0.5)
  @from.toward(control, share).toward(control.toward(@to, share), share)
}

// The way that the curve is heading, as an angle.
pub fn Curve.heading(self, share: F64) -> F64 {
  step = @at(share + 0.01) - @at(share - 0.01)
  step.y.atan2(step.x)
}

// `bow` is how far the ring is from the middle of a straight line.
pub fn curve(hook: Hook, poses: [Pose], bow: Point) -> Curve {
  (upper, lower) = (poses[hook.from], poses[hook.to])
  from = hitch(upper, lower.at)
  to = hitch(lower, upper.at)
  Curve { from, ring: from.toward(to, 0.5) + bow, to }
}

// A chain is fixed a little way from a piece's middle, on the side of its other end.
fn hitch(pose: Pose, other_end: Point) -> Point {
  way = other_end - pose.at
  pose.at
    + point((way.x * 0.25).clamp(-36.0, 36.0), (way.y * 0.1).clamp(-8.0, 8.0) - 10.0) * pose.scale
}

// Bows each chain as little as it takes to keep its ring clear of the tags and the other rings.
pub fn bows(heap: Heap, poses: [Pose]) -> Map<Hook, Point> {
  claim every hook: Hook { result.has(hook) == heap.hooks.has(hook) }

  var taken = List<Point>(), found = Map<Hook, Point>()
  for id, pose in poses {
    if not heap.holds(id) { continue }
    for across in [-34.0, 0.0, 34.0] { taken.push(tag_at(pose) + point(across, 0.0)) }
  }

  for hook in heap.hooks {
    middle = curve(hook, poses, Point {}).ring
    bow = possible_bows.min_by(bow => crowding(middle + bow, taken) + bow.distance_to(sag)) else sag
    found[hook] = bow
    taken.push(middle + bow)
  }

  found
}

const sag = Point { y: 4.0 }

const possible_bows: List<Point> =
  List.filled_by(169, at => point(F64(at % 13) - 6.0, F64(at / 13) - 6.0) * 8.0 + sag)

fn crowding(ring: Point, taken: [Point]) -> F64 {
  var total = 0.0
  for other in taken {
    total += 10.0 * max(2.0 * ring_radius + 8.0 - ring.distance_to(other), 0.0)
  }

  total
}
