// Where each piece is drawn, in the heap or in a skip.
import ../rules/heap { Heap, Piece }
import ../rules/stacking { Rest, rests }
import ./geometry {
  Point, bed_y, blend, column_width, heap_left, level_height, point, skip_at, wobble,
}

pub data Pose { at: Point, angle: F64 = 0.0, scale: F64 = 1.0 }

pub fn Pose.toward(self, other: Pose, share: F64) -> Pose {
  Pose {
    at: @at.toward(other.at, share),
    angle: blend(@angle, other.angle, share),
    scale: blend(@scale, other.scale, share),
  }
}

pub fn poses(heap: Heap) -> List<Pose> {
  var found = List<Pose>()
  for id, rest in rests(heap.pieces) {
    piece = heap.pieces[id]
    found.push(match piece.taken_by {
      none => lying(id, piece, rest)
      some(side) => Pose {
        at: skip_at(side) + point(22.0 * wobble(id), -20.0 + 14.0 * wobble(id + 50)),
        angle: 0.7 * wobble(id + 100),
        scale: 0.5,
      }
    })
  }

  found
}

// Where the tag with a piece's weight and value hangs.
pub fn tag_at(pose: Pose) -> Point { pose.at + point(0.0, 30.0) }

pub fn span(piece: Piece) -> F64 { column_width * F64(piece.kind.width) }

fn lying(id: Int, piece: Piece, rest: Rest) -> Pose {
  x = heap_left + column_width * F64(piece.column) + span(piece) / 2.0
  y = bed_y - level_height * (F64(rest.level) + 0.5)

  // A long piece tips less than a short one, so that its ends stay near its own level.
  angle = (22.0 * rest.lean + 24.0 * wobble(id + 7 * piece.column)) / span(piece)
  Pose { at: point(x, y + 4.0 * rest.lean.abs()), angle, scale: 1.1 }
}
