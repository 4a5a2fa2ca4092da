// Lights up what a move would bring with it, and any prize that it would leave.
import ../rules/advice { best_prize, safe_waits }
import ../rules/game { Game, Move }
import ./scene { Chain, Scene }
import ./shapes { Color, good, paper, refused, risky }

pub fn traced(take scene: Scene, game: Game, move: Move) -> Scene {
  match move {
    :lift(id) if game.heap.holds(id) => {
      load = game.heap.load(id)
      light_up(edit scene, load, match game.heap.obstacle(id, game.limit) {
        none => good
        some(:too_heavy) => refused
        else => paper
      })

      if game.heap.can_grip(id) { scene.crane.reading = game.heap.weight(load) }
    }
    :snip(hook) if game.is_in_canal(move) => {
      for id in [hook.from, hook.to] { scene.sprites[id].glow = paper }
    }
    else => return scene
  }

  next = game.after(move)
  if game.allows(move) and best_prize(next) is some(prize) {
    light_up(edit scene, next.heap.load(prize.id), risky)
  }

  for edit chain in scene.chains {
    if move == :snip(chain.hook) { chain.color = refused }
  }

  scene
}

pub fn with_safe_marks(take scene: Scene, game: Game) -> Scene {
  claim every chain in result.chains {
    chain.mark == if safe_waits(game).has(:snip(chain.hook)) { :safe } else { :unsafe }
  }

  // No ring is dropped, or moved to another hook, to make that so.
  claim result.chains.size == old scene.chains.size
  claim every at, chain in old scene.chains {
    identical(result.chains[at], Chain { ..chain, mark: result.chains[at].mark })
  }

  safe = safe_waits(game)
  for edit chain in scene.chains {
    chain.mark = if safe.has(:snip(chain.hook)) { :safe } else { :unsafe }
  }

  scene
}

fn light_up(edit scene: Scene, load: [Int], color: Color) {
  for id in load { scene.sprites[id].glow = color }
  for edit chain in scene.chains {
    if load.has(chain.hook.from) and load.has(chain.hook.to) { chain.color = color }
  }
}
