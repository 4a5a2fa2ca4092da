const against_mags = Setup { heap_number: 1, rival: :mags, starter: :left }

test "a bout remembers the moves that were made, and not those that were refused" {
  var bout = Bout(against_mags)
  start = copy bout.game
  move = start.moves()[0]
  expect bout.play(move) and not bout.play(move)
  expect bout.turns == [Turn { before: start, move }] and bout.game == start.after(move)
}

test "either side can start, and only the right bank has a rival" {
  expect Bout(Setup { ..against_mags, starter: :right }).game.turn == :right
  expect against_mags.rival_on(:right) == :mags and against_mags.rival_on(:left) is none
}
