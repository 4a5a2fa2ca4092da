// All that one frame shows in front of the backdrop, as a plain value.
import ../rules/heap { Heap }
import ../rules/scrap { Kind }
import ../rules/tangle { Hook }
import ./chains { Curve, bows, curve }
import ./geometry { Point }
import ./layout { Pose, poses }

// `shade` runs from 0 for a piece in the open to 1 for one that's buried.
pub data Sprite { kind: Kind, pose: Pose, shade: F64, has_tag: Bool }

pub data Chain { hook: Hook, bow: Point }

// There's a sprite for each piece, in the heap's order.
pub data Scene { sprites: List<Sprite>, chains: List<Chain> }

pub fn Scene.curve_of(self, chain: Chain) -> Curve {
  curve(chain.hook, @sprites.map(sprite => sprite.pose), chain.bow)
}

// The heap as it lies between moves.
pub fn still(heap: Heap) -> Scene {
  placed = poses(heap)
  var sprites = List<Sprite>()
  for id, pose in placed {
    shade = if heap.holds(id) and not heap.is_exposed(id) { 1.0 } else { 0.0 }
    sprites.push(Sprite { kind: heap.pieces[id].kind, pose, shade, has_tag: heap.holds(id) })
  }

  Scene { sprites, chains: bows(heap, placed).map((hook, bow) => Chain { hook, bow }) }
}
