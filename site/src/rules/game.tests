import ./dealing { HeapNumber, deal }
import ./ration { Rations }
import ./samples { Jumble, game_of, rationed, snip, with_snips }

test "the players take turns, and the more valuable haul wins" {
  var game = game_of([(:safe, 0), (:bathtub, 0), (:bicycle, 4)], hooks: [(1, 0)])
  expect game.moves() == [Move.lift(2), snip(1, 0)]
  expect game.play(:lift(2)) and game.play(snip(1, 0)) and game.play(:lift(1))
  expect game.leader() == :left and not game.is_over()
  expect game.play(:lift(0))
  expect (game.heap.haul(:left), game.heap.haul(:right)) == (27, 50)
  expect game.is_over() and game.leader() == :right
}

test "a move that's refused doesn't cost the turn" {
  start = game_of([(:safe, 0), (:bathtub, 0), (:cup, 4)], hooks: [(1, 0)])
  var game = copy start
  expect not game.play(each(Move.lift(0), Move.lift(1), Move.lift(2), Move.lift(3), snip(0, 1)))
  expect game == start
}

test "a lift takes away its load, the load's hooks, and any hook that slips off it" {
  game = game_of([(:cup, 0), (:pram, 2), (:anchor, 4), (:tyre, 6)], hooks: [(1, 0), (2, 0), (2, 3)])
  moves = [
    Move.lift(0), Move.lift(1), Move.lift(2), Move.lift(3), snip(1, 0), snip(2, 0), snip(2, 3),
  ]
  expect moves.all(move => game.is_in_canal(move))
  expect moves.filter(move => game.after(:lift(1)).is_in_canal(move))
    == [Move.lift(2), Move.lift(3), snip(2, 3)]
}

test "the game ends with the last iron, though hooks are left, and may be a draw" {
  game = game_of([(:cup, 0), (:tyre, 2), (:pram, 4), (:pram, 6)], hooks: [(0, 1)])
  end = game.after(:lift(2)).after(:lift(3))
  expect end.is_over() and end.moves().is_empty() and end.leader() is none
}

test "every game ends within a move for each piece and each hook" (
  jumble: Jumble,
  rations: Rations?,
  picks: [u8; 14],
) {
  var game = rationed(jumble.game(), rations)
  for pick in picks[..game.heap.pieces.size + game.heap.hooks.size] {
    moves = game.moves()
    if not moves.is_empty() { expect game.play(moves[Int(pick) % moves.size]) }
  }

  expect game.is_over()
}

fn snips_of(game: Game) -> List<Int> {
  Side.all.map(side => game.stock(side)?.snips else panic("snips are unlimited"))
}

// The pram brings up three pieces and loses money. The churn brings up two.
fn rubbish_heap() -> Game {
  game_of([(:cone, 0), (:tyre, 2), (:pram, 4), (:cup, 6), (:churn, 8)], hooks: [
    (2, 0), (2, 1), (4, 3),
  ])
}

// Each of these is too heavy while it's hooked to the other.
fn deadlock() -> Game {
  game_of([(:safe, 0), (:bathtub, 2)], hooks: [(0, 1), (1, 0)])
}

test "a snip spends one of the mover's snips, even when there's no lift" {
  game = with_snips(rubbish_heap(), 2, 1)
  expect snips_of(game.after(snip(2, 0))) == [1, 1]
  expect snips_of(game.after(snip(2, 0)).after(snip(2, 1))) == [1, 0]
  expect snips_of(with_snips(deadlock(), 1, 1).after(snip(0, 1))) == [0, 1]
}

test "three pieces of any kind win a snip back, but two don't, and nor does a full ration" {
  expect snips_of(with_snips(rubbish_heap(), 0, 0).after(:lift(2))) == [1, 0]
  expect snips_of(with_snips(rubbish_heap(), 0, 0).after(:lift(4))) == [0, 0]
  expect snips_of(with_snips(rubbish_heap(), 2, 0).after(:lift(2))) == [2, 0]
  expect snips_of(with_snips(rubbish_heap(), 0, 0, ration: 0).after(:lift(2))) == [0, 0]
}

test "a player with no snips has to lift, even at a loss" {
  start = with_snips(rubbish_heap(), 2, 0).after(:lift(4))
  expect start.moves() == [Move.lift(2)] and start.gain(:lift(2)) == -9
  var game = copy start
  expect not game.play(snip(2, 0)) and game == start
}

test "a player with no snips and no lift gets any snip free, and still has none" {
  game = with_snips(deadlock(), 0, 2)
  expect game.moves() == [snip(0, 1), snip(1, 0)] and game.toll(snip(1, 0)) == :free
  expect snips_of(game.after(snip(1, 0))) == [0, 2]
}

// This keeps the counts by hand, beside an unlimited game that's given the same moves.
test "a rationed game is an unlimited one with a tally beside it, and lifts all the iron" (
  number: HeapNumber,
  starter: Side,
  limit: Limit,
  rations: Rations,
  picks: [u8; 37],
) {
  full: List<Int> = [rations.left, rations.right]
  var plain = Game { heap: deal(number), turn: starter, limit }, tally = copy full
  var game = rationed(plain, rations)
  for pick in picks {
    if plain.is_over() { break }
    mover = Int(plain.turn)
    moves = if tally[mover] == 0 and not plain.lifts().is_empty() {
      plain.lifts()
    } else {
      plain.moves()
    }

    expect game.moves() == moves and plain.moves().filter(move => game.allows(move)) == moves
    move = moves[Int(pick) % moves.size]
    next = plain.after(move)
    taken = plain.heap.ids().count(id => plain.heap.holds(id) and not next.heap.holds(id))
    if taken == 0 and tally[mover] > 0 { tally[mover] -= 1 }
    if taken >= 3 and tally[mover] < full[mover] { tally[mover] += 1 }
    plain = next
    expect game.play(move) and game.heap == plain.heap and game.turn == plain.turn
    expect snips_of(game) == tally
  }

  expect game.is_over() and game.leader() == plain.leader()
  expect game.heap.pieces.all(piece => piece.taken_by is not none or not piece.kind.is_iron)
}

test "heap 74 opens with three loads, which are all too heavy for the smallest crane" {
  game = Game { heap: deal(74), turn: :left, limit: 80 }
  gripped = game.heap.ids().filter(id => game.heap.can_grip(id))
  expect gripped.map(id => game.heap.weight(game.heap.load(id))).sorted() == [90, 95, 130]
  expect game.lifts().is_empty() and game.snips().size == 17
}
