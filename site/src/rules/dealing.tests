import ./tangle { reachable }

test "a number always gives the same heap, and the next number gives another" {
  expect deal(7) == deal(7) and deal(7) != deal(8)
}

test "a heap fits the canal, has a loop, and has nothing that's out of reach" (number: HeapNumber) {
  heap = deal(number)
  expect heap.pieces.size == 20 and heap.hooks.size == 17
  expect heap.hooks.any(hook => reachable(heap.hooks, hook.to).has(hook.from))
  for id, rest in rests(heap.pieces) {
    expect rest.level < 5
    if heap.pieces[id].kind.is_iron { continue }
    expect rest.level == 0 and heap.hooks.any(hook => hook.to == id)
  }
}

test "the first player can't simply take a prize" (number: HeapNumber) {
  game = Game { heap: deal(number), turn: :left }
  expect not game.lifts().is_empty() and game.lifts().all(lift => game.gain(lift) < 20)
}

test "no two pieces share a name, so the page's words are never ambiguous" (number: HeapNumber) {
  expect Set.of(deal(number).pieces.map(piece => piece.kind.label)).size == 20
}
