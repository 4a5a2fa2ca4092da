// All that one frame shows in front of the backdrop, as a plain value.
import ../rules/heap { Heap }
import ../rules/scrap { Kind }
import ./layout { Pose, poses }

pub data Sprite { kind: Kind, pose: Pose, is_buried: Bool }

pub data Scene { sprites: List<Sprite> }

pub fn still(heap: Heap) -> Scene {
  var sprites = List<Sprite>()
  for id, pose in poses(heap) {
    is_buried = heap.holds(id) and not heap.is_exposed(id)
    sprites.push(Sprite { kind: heap.pieces[id].kind, pose, is_buried })
  }

  Scene { sprites }
}
