import ./samples { Jumble, game_of, snip }

test "the players take turns, and the more valuable haul wins" {
  var game = game_of([(:safe, 0), (:bathtub, 0), (:bicycle, 4)], hooks: [(1, 0)])
  expect game.moves() == [Move.lift(2), snip(1, 0)]
  expect game.play(:lift(2)) and game.play(snip(1, 0)) and game.play(:lift(1))
  expect game.leader() == :left and not game.is_over()
  expect game.play(:lift(0))
  expect (game.heap.haul(:left), game.heap.haul(:right)) == (27, 50)
  expect game.is_over() and game.leader() == :right
}

test "a move that's refused doesn't cost the turn" {
  start = game_of([(:safe, 0), (:bathtub, 0), (:cup, 4)], hooks: [(1, 0)])
  var game = copy start
  expect not game.play(each(Move.lift(0), Move.lift(1), Move.lift(2), Move.lift(3), snip(0, 1)))
  expect game == start
}

test "a lift takes away its load, the load's hooks, and any hook that slips off it" {
  game = game_of([(:cup, 0), (:pram, 2), (:anchor, 4), (:tyre, 6)], hooks: [(1, 0), (2, 0), (2, 3)])
  moves = [
    Move.lift(0), Move.lift(1), Move.lift(2), Move.lift(3), snip(1, 0), snip(2, 0), snip(2, 3),
  ]
  expect moves.all(move => game.is_in_canal(move))
  expect moves.filter(move => game.after(:lift(1)).is_in_canal(move))
    == [Move.lift(2), Move.lift(3), snip(2, 3)]
}

test "the game ends with the last iron, though hooks are left, and may be a draw" {
  game = game_of([(:cup, 0), (:tyre, 2), (:pram, 4), (:pram, 6)], hooks: [(0, 1)])
  end = game.after(:lift(2)).after(:lift(3))
  expect end.is_over() and end.moves().is_empty() and end.leader() is none
}

test "every game ends within a move for each piece and each hook" (
  jumble: Jumble,
  picks: [u8; 14],
) {
  var game = jumble.game()
  for pick in picks[..game.heap.pieces.size + game.heap.hooks.size] {
    moves = game.moves()
    if not moves.is_empty() { expect game.play(moves[Int(pick) % moves.size]) }
  }

  expect game.is_over()
}
