import ../rules/samples { Jumble, game_of, snip, with_snips }
import ./scene { still }

// The pram lies on the racing bike, and is hooked to the cone. The safe is hooked to the anchor.
fn sample() -> Game {
  game_of([(:cone, 0), (:racer, 2), (:pram, 2), (:safe, 6), (:anchor, 8)], hooks: [(2, 0), (3, 4)])
}

fn trace_of(move: Move) -> Scene { traced(still(sample()), sample(), move) }

test "a load that can be lifted is green, and the prize that it would leave is amber" {
  scene = trace_of(:lift(2))
  expect scene.sprites.map(sprite => sprite.glow)
    == [some(good), some(risky), some(good), none, none]
  expect scene.chains.map(chain => chain.color) == [some(good), none]
  expect scene.crane.reading == 30
}

test "a load that's too heavy is red" {
  scene = trace_of(:lift(3))
  expect scene.sprites.map(sprite => sprite.glow)
    == [none, none, none, some(refused), some(refused)]
  expect scene.crane.reading == 135
}

test "a load overloads the dial, or is green, by the game's own crane" {
  (limit, is_too_heavy) = each((130, true), (140, false))
  game = Game { ..sample(), limit }
  scene = traced(still(game), game, :lift(3))
  expect scene.crane.reading == 135 and scene.crane.is_overloaded() == is_too_heavy
  expect scene.sprites[3].glow == if is_too_heavy { refused } else { good }
}

test "the dial doesn't weigh a piece that the magnet can't get at" {
  expect trace_of(:lift(1)).crane.reading == 0 and trace_of(:lift(1)).sprites[1].glow == paper
}

test "a snip marks its own chain, its ends, and the prize that it would free" {
  scene = trace_of(snip(3, 4))
  expect scene.sprites.map(sprite => sprite.glow) == [none, none, none, some(risky), some(paper)]
  expect scene.chains.map(chain => chain.color) == [none, some(refused)]
}

test "a snip that's refused is barred, is never safe, and is traced with no prize" {
  game = with_snips(sample(), 0, 1)
  scene = traced(with_safe_marks(still(game), game), game, snip(3, 4))
  expect scene.chains.all(chain => chain.is_barred and chain.mark == :unsafe)
  expect scene.sprites.map(sprite => sprite.glow) == [none, none, none, some(paper), some(paper)]
  expect scene.chains.map(chain => chain.color) == [none, some(refused)]
  expect not still(with_snips(sample(), 1, 0)).chains.any(chain => chain.is_barred)
}

test "a still scene shades just the buried pieces, and has a chain for each hook" {
  scene = still(sample())
  expect scene.sprites.map(sprite => sprite.shade) == [0.0, 1.0, 0.0, 0.0, 0.0]
  expect scene.chains.map(chain => Move.snip(chain.hook)) == [snip(2, 0), snip(3, 4)]
}

test "a tag gives a piece's own value and weight, and is pale only on exposed iron" {
  tags = still(sample()).sprites.map(sprite => sprite.tag())
  expect tags[..3].map(tag => "{tag.value} {tag.weight}") == ["−£5 10kg", "£30 10kg", "£6 20kg"]
  expect tags.map(tag => tag.is_pale) == [false, false, true, true, true]
}

test "what glows is what the move would take, and then the most that the reply could take" (
  jumble: Jumble,
) {
  game = jumble.game()
  for move in game.moves() {
    next = game.after(move)
    scene = traced(still(game), game, move)
    glowing = game.heap.ids().map(id => scene.sprites[id].glow)
    taken = game.heap.ids().filter(id => not next.heap.holds(id))
    expect game.heap.ids().filter(id => glowing[id] == good) == taken
    expect scene.crane.reading == game.heap.weight(taken)
    amber = game.heap.ids().filter(id => glowing[id] == risky)
    best = next.lifts().map(lift => next.gain(lift)).max() else 0
    expect if best >= 20 { game.heap.value(amber) == best } else { amber.is_empty() }
  }
}
