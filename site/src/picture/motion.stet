// Acts out a move. Each frame is worked out afresh from how far along the show is, from 0 to 1.
import math { pi }
import ../rules/game { Game, Move }
import ../rules/heap { Heap }
import ../rules/tangle { Hook }
import ./geometry { Point, blend, parked_y, point, skip_at }
import ./layout { Pose }
import ./scene { Scene, still }
import ./shapes { refused }
import ./timing
import ./tracing { traced }

// `first` and `last` are the scenes before and after the move.
pub type Show { pub readonly game: Game, pub readonly move: Move, first: Scene, last: Scene }

pub fn Show.new(game: Game, move: Move) -> Show {
  first = if game.allows(move) { still(game) } else { traced(still(game), game, move) }
  Show { game, move, first, last: still(game.after(move)) }
}

// Whether this is the crane straining at a load that it can't bear.
pub fn Show.is_refusal(self) -> Bool { not @game.allows(@move) }

pub fn Show.length(self) -> Duration {
  match @move {
    :snip(_) => timing.snip_length
    :lift(_) if @is_refusal() => timing.strain_length
    :lift(_) => timing.lift_length
  }
}

// `crane_x` is where the crane would be standing if it had no load to carry.
pub fn Show.frame(self, progress: F64, crane_x: F64) -> Scene {
  match @move {
    :snip(hook) => @snipping(hook, progress).with_magnet(point(crane_x, parked_y))
    :lift(id) if @is_refusal() => @straining(id, progress, crane_x)
    :lift(id) => @lifting(id, progress, crane_x)
  }
}

// The heap partway from how it lay to how it will lie. Chains that won't be there are left alone.
fn Show.settling(self, share: F64) -> Scene {
  var scene = copy @first
  for id, last in @last.sprites {
    edit sprite = scene.sprites[id]
    sprite.pose = sprite.pose.toward(last.pose, share)
    sprite.shade = blend(sprite.shade, last.shade, share)
  }

  for edit chain in scene.chains {
    if @last.chains.first_where(it => it.hook == chain.hook) is some(last) {
      chain.bow = chain.bow.toward(last.bow, share)
    }
  }

  scene
}

fn Show.snipping(self, hook: Hook, progress: F64) -> Scene {
  parting = timing.parting.smooth(progress)
  var scene = @settling(parting)
  for at, chain in @first.chains {
    if chain.hook != hook { continue }
    scene.flourish = :cutters(@first.curve_of(chain).ring, progress)
    edit cut = scene.chains[at]
    cut.color = refused
    cut.has_ring = false
    cut.opacity = 1.0 - parting
    cut.bow.y += 50.0 * parting
  }

  scene
}

// How far a piece's middle is below the magnet that holds it, if it's drawn at a scale of 1.
const grip = 38.0

fn magnet_holding(pose: Pose) -> Point { pose.at - point(0.0, grip * pose.scale) }

fn Show.straining(self, id: Int, progress: F64, crane_x: F64) -> Scene {
  tug = timing.tugging.smooth(progress) - timing.slackening.smooth(progress)
  shudder = point(2.0 * (progress * 130.0).sin(), -7.0) * tug
  var scene = copy @first
  for piece in @game.heap.load(id) { scene.sprites[piece].pose.at += shudder }
  reach = timing.reaching.smooth(progress) - timing.giving_up.smooth(progress)
  hold = magnet_holding(scene.sprites[id].pose)
  scene.with_magnet(point(crane_x, parked_y).toward(hold, reach))
}

// The magnet goes down, comes up with the load, crosses to the skip, lets go and comes back.
fn Show.magnet_at(self, id: Int, progress: F64, crane_x: F64) -> Point {
  reach = timing.descent.smooth(progress) - timing.hoist.smooth(progress)
  crossing = timing.crossing.smooth(progress) - timing.way_back.smooth(progress)
  overhead = point(blend(crane_x, skip_at(@game.turn).x, crossing), parked_y - 14.0 * crossing)
  overhead.toward(magnet_holding(@first.sprites[id].pose), reach)
}

fn Show.lifting(self, id: Int, progress: F64, crane_x: F64) -> Scene {
  load = @game.heap.load(id)
  drop = timing.fall.steady(progress).powi(2)
  magnet = @magnet_at(id, progress, crane_x)
  var scene = @settling(timing.settling.smooth(progress)).with_magnet(magnet)
  for at, place in hanging_places(@game.heap, load) {
    piece = load[at]
    carried = @carried(id, piece, place, min(progress, timing.lets_go), crane_x)
    scene.sprites[piece].pose = carried.toward(@last.sprites[piece].pose, drop)
    scene.sprites[piece].shade *= 1.0 - timing.brightening.smooth(progress)
    scene.sprites[piece].has_tag = progress < timing.tags_go
  }

  for edit chain in scene.chains {
    if not load.has(chain.hook.to) { continue }
    is_carried = load.has(chain.hook.from)
    chain.has_ring = progress < timing.rises
    chain.opacity = 1.0 - if is_carried { drop } else { timing.slipping_off.smooth(progress) }
    chain.bow = chain.bow * (1.0 - timing.tightening.smooth(progress))
  }

  if timing.touches < progress < timing.lets_go { scene.crane.reading = @game.heap.weight(load) }
  if progress > timing.takings.start {
    scene.flourish = :takings(@game.turn, @game.gain(@move), timing.takings.steady(progress))
  }

  scene
}

// Where a piece hangs in a load: how many hooks below the magnet, and how far to the side.
data Place { depth: Int, offset: Point }

fn hanging_places(heap: Heap, load: [Int]) -> List<Place> {
  var depths: List<Int> = [0]
  for piece in load[1..] {
    holder = load.find_where(other => heap.hooks.has(Hook { from: other, to: piece }))
    depths.push(depths[holder else panic("a piece hangs from nothing")] + 1)
  }

  step = min(70.0, 110.0 / F64(max(depths.max() else 1, 1)))
  List.filled_by(depths.size, at => {
    depth = depths[at]
    aside = F64(2 * depths[..at].count(it => it == depth) + 1 - depths.count(it => it == depth))
    Place { depth, offset: point(42.0 * aside, step * F64(depth)) }
  })
}

// The lower a piece hangs, the later it follows the magnet, and so the load trails and swings.
fn Show.carried(self, held: Int, piece: Int, place: Place, progress: F64, crane_x: F64) -> Pose {
  lying = @first.sprites[piece].pose
  if progress < timing.grips { return lying }
  depth = F64(place.depth)
  hoisted = timing.hoist.smooth(progress)
  scale = blend(lying.scale, 0.72, hoisted)
  swing = (progress * 7.0 * pi - depth).sin() * hoisted
  magnet = @magnet_at(held, progress - 0.012 * depth, crane_x)
  at = magnet + place.offset + point(7.0 * depth * swing, grip * scale)
  hanging = Pose { at, angle: blend(lying.angle, (0.05 + 0.16 * depth) * swing, hoisted), scale }
  lying.toward(hanging, if place.depth == 0 { 1.0 } else { timing.gathering.smooth(progress) })
}
