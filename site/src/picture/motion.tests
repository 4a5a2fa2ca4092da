import ../rules/dealing { HeapNumber, deal }
import ../rules/samples { game_of }
import ../rules/scrap { Limit }
import ./geometry { bank_y }

fn are_alike(a: Scene, b: Scene) -> Bool {
  for id, sprite in a.sprites {
    if sprite.pose.at.distance_to(b.sprites[id].pose.at) > 0.01 { return false }
  }

  shown = a.chains.filter(chain => chain.opacity > 0.0).map(chain => chain.hook)
  shown == b.chains.map(chain => chain.hook)
}

test "a show starts from the heap as it was, and ends on the heap as it is" (
  number: HeapNumber,
  limit: Limit,
  pick: u8,
) {
  game = Game { heap: deal(number), turn: :left, limit }
  moves =
    game.moves() + game.heap.ids().filter(id => game.heap.can_grip(id)).map(id => Move.lift(id))
  move = moves[Int(pick) % moves.size]
  show = Show(game, move)
  expect are_alike(show.frame(0.0, 600.0), still(game))
  expect are_alike(show.frame(1.0, 600.0), still(game.after(move)))
  expect show.frame(1.0, 600.0).crane.magnet.distance_to(point(600.0, parked_y)) < 0.01
}

test "the whole of a looped load is carried above the bank, and nothing else is" {
  game = game_of([(:cup, 0), (:racer, 2), (:pram, 5), (:safe, 9)], hooks: [(2, 1), (1, 0), (0, 2)])
  scene = Show(game, :lift(2)).frame(0.6, 600.0)
  expect scene.sprites.map(sprite => sprite.pose.at.y < bank_y) == [true, true, true, false]
  expect scene.crane.reading == 35
}
