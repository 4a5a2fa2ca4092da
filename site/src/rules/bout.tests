const against_mags = Setup { heap_number: 1, rival: :mags, starter: :left }

test "a bout remembers the moves that were made, and not those that were refused" {
  var bout = Bout(against_mags)
  start = copy bout.game
  move = start.moves()[0]
  expect bout.play(move) and not bout.play(move)
  expect bout.turns == [Turn { before: start, move }] and bout.game == start.after(move)
}

test "either side can start, and only the right bank has a rival" {
  expect Bout(Setup { ..against_mags, starter: :right }).game.turn == :right
  expect against_mags.rival_on(:right) == :mags and against_mags.rival_on(:left) is none
}

fn after_moves(setup: Setup, count: Int) -> Bout {
  var bout = Bout(setup)
  for _ in 0..count { expect bout.play(bout.game.moves()[0]) }
  bout
}

test "undo goes back to the player's last turn, whether or not the rival has replied" {
  var bout = after_moves(against_mags, each(3, 4))
  bout.undo()
  expect bout == after_moves(against_mags, 2)
}

test "between two people, undo takes back one move" {
  setup = Setup { ..against_mags, rival: none }
  var bout = after_moves(setup, 4)
  bout.undo()
  expect bout == after_moves(setup, 3)
}

test "a rival's opening move can't be undone" {
  var bout = after_moves(Setup { ..against_mags, starter: :right }, 1)
  expect not bout.can_undo()
  bout.undo()
  expect bout.turns.size == 1
}

test "the last heap is followed by the first" {
  expect against_mags.on_next_heap().heap_number == 2
  expect Setup { ..against_mags, heap_number: 9999 }.on_next_heap().heap_number == 1
}

test "a replay stops at a move that's against the rules, and doesn't skip it" {
  moves = after_moves(against_mags, 2).moves()
  expect Bout.replay(against_mags, moves) == after_moves(against_mags, 2)
  expect Bout.replay(against_mags, [moves[0], moves[0], moves[1]]) == after_moves(against_mags, 1)
}

test "each ration stays with its player, whoever starts, and on the next heap" (starter: Side) {
  setup = Setup { ..against_mags, starter, rations: Rations { left: 0, right: 3 } }
  for game in [setup.opening(), setup.on_next_heap().opening()] {
    expect game.stock(:left) == Stock { snips: 0, ration: 0 }
    expect game.stock(:right) == Stock { snips: 3, ration: 3 }
  }
}

test "a number gives the same heap with any crane" (heap_number: HeapNumber, limit: Limit) {
  usual = Setup { ..against_mags, heap_number }
  expect Setup { ..usual, limit }.opening() == Game { ..usual.opening(), limit }
}
