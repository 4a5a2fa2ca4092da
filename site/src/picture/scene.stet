// All that one frame shows in front of the backdrop, as a plain value.
import ../rules/game { Game }
import ../rules/heap { Side }
import ../rules/ration { Stocks }
import ../rules/scrap { Kind, Limit, pounds }
import ../rules/tangle { Hook }
import ./chains { Curve, bows, curve }
import ./geometry { Point }
import ./layout { Pose, poses }
import ./shapes { Color }

// `shade` runs from 0 for a piece in the open to 1 for one that's buried.
pub data Sprite { kind: Kind, pose: Pose, shade: F64, has_tag: Bool, glow: Color? = none }

// A piece that the magnet can get hold of has a pale tag, and the others have dark ones.
pub data Tag { value: Text, weight: Text, is_pale: Bool }

pub fn Sprite.tag(self) -> Tag {
  Tag {
    value: pounds(@kind.value),
    weight: "{@kind.weight}kg",
    is_pale: @kind.is_iron and @shade < 0.5,
  }
}

// Whether snipping a chain would be a safe wait.
pub type Mark = safe | unsafe

// A barred ring is one that the player to move can't snip, since they have to lift.
pub data Chain {
  hook: Hook,
  bow: Point,
  color: Color? = none,
  opacity: F64 = 1.0,
  has_ring: Bool = true,
  is_barred: Bool = false,
  mark: Mark? = none,
}

// `magnet` is the middle of the magnet's face, and `reading` is the weight on the crane's dial.
pub data Crane { magnet: Point = Point {}, driver: Side, limit: Limit, reading: Int = 0 }

pub fn Crane.is_overloaded(self) -> Bool { @reading > @limit }

pub type Flourish =
  | cutters(at: Point, progress: F64)
  | takings(side: Side, value: Int, progress: F64)

// There's a sprite for each piece, in the heap's order.
pub data Scene {
  sprites: List<Sprite>,
  chains: List<Chain>,
  crane: Crane,
  stocks: Stocks?,
  flourish: Flourish? = none,
}

pub fn Scene.curve_of(self, chain: Chain) -> Curve {
  curve(chain.hook, @sprites.map(sprite => sprite.pose), chain.bow)
}

pub fn Scene.with_magnet(self, magnet: Point) -> Scene {
  Scene { ..self, crane: Crane { ..@crane, magnet } }
}

// The heap as it lies between moves.
pub fn still(game: Game) -> Scene {
  // Until the game is over, just the rings that can't be snipped are barred.
  claim every chain in result.chains {
    game.is_over() or chain.is_barred == not game.allows(:snip(chain.hook))
  }

  heap = game.heap
  placed = poses(heap)
  var sprites = List<Sprite>()
  for id, pose in placed {
    shade = if heap.holds(id) and not heap.is_exposed(id) { 1.0 } else { 0.0 }
    sprites.push(Sprite { kind: heap.pieces[id].kind, pose, shade, has_tag: heap.holds(id) })
  }

  is_barred = game.is_bound_to_lift()
  chains = bows(heap, placed).map((hook, bow) => Chain { hook, bow, is_barred })
  Scene {
    sprites,
    chains,
    crane: Crane { driver: game.turn, limit: game.limit },
    stocks: game.stocks,
  }
}
