// The places in the picture that can be pointed at, each of which stands for a move.
import ../rules/game { Move }
import ../rules/heap { Heap }
import ../rules/tangle { Hook }
import ./chains { bows, curve, ring_radius }
import ./geometry { Point, level_height, point }
import ./layout { poses, span }

pub data Target { key id: HtmlName, move: Move, middle: Point, size: Point }

// The pieces come from the top of the heap down. The rings come after them, and so lie over them.
pub fn targets(heap: Heap) -> List<Target> {
  // All that's in the canal can be pointed at, and nothing else can.
  claim every id: Int {
    result.any(target => target.move == :lift(id)) == heap.holds(id)
  }

  claim every hook: Hook {
    result.any(target => target.move == :snip(hook)) == heap.hooks.has(hook)
  }

  placed = poses(heap)
  var found = List<Target>()
  for id, piece in reverse heap.pieces {
    invariant every n: Int {
      found.any(target => target.move == :lift(n)) == (n >= id and heap.holds(n))
    }

    if not heap.holds(id) { continue }
    size = point(span(piece), level_height)
    found.push(Target { id: "piece-{id}", move: :lift(id), middle: placed[id].at, size })
  }

  for hook, bow in bows(heap, placed) {
    invariant every n: Int {
      found.any(target => target.move == :lift(n)) == heap.holds(n)
    }

    found.push(Target {
      id: "hook-{hook.from}-{hook.to}",
      move: :snip(hook),
      middle: curve(hook, placed, bow).ring,
      size: point(2.6, 2.6) * ring_radius,
    })
  }

  found
}

// The nearest target in a direction, such as (0, -1) for up. One that's more ahead than aside comes
// first. The arrow that points at a target then always gets nearer to it, so none is out of reach.
pub fn next_toward(all: [Target], from: Point, direction: Point) -> Target? {
  sideways = point(direction.y, -direction.x)
  all.filter(target => (target.middle - from).along(direction) > 0.0).min_by(target => {
    way = target.middle - from
    (ahead, aside) = (way.along(direction), way.along(sideways).abs())
    (aside > ahead, ahead + aside)
  })
}
