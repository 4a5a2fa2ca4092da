import ./samples { Jumble, heap_of }

test "pieces stack, lean toward a gap, and fall when what they lay on is dragged out" {
  var heap = heap_of([(:cup, 0), (:bicycle, 1), (:pram, 3), (:anchor, 6)], hooks: [(3, 0)])
  expect rests(heap.pieces).map(rest => rest.level) == [0, 1, 2, 0]
  expect rests(heap.pieces).map(rest => rest.lean) == [0.0, 1.0, 1.0, 0.0]
  heap.lift(3, :left, 100)
  expect rests(heap.pieces)[1..3].map(rest => rest.level) == [0, 1]
}

test "a piece is exposed just when none is stacked above it" (jumble: Jumble) {
  game = jumble.game()
  heap = (if game.lifts().first() is some(lift) { game.after(lift) } else { game }).heap
  levels = rests(heap.pieces).map(rest => rest.level)
  for id, piece in heap.pieces {
    if not heap.holds(id) { continue }
    var is_under = false
    for other, above in heap.pieces {
      if other == id or not heap.holds(other) or not above.shares_a_column(piece) { continue }
      expect levels[other] != levels[id]
      if levels[other] > levels[id] { is_under = true }
    }

    expect heap.is_exposed(id) == not is_under
  }
}
