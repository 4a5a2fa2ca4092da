import ./samples { heap_of }

test "a piece is buried by a later one that shares a column, and not by one that's beside it" {
  heap = heap_of([(:bicycle, 0), (:pram, 3), (:trolley, 4)])
  expect heap.obstacle(0, 100) is none
  expect heap.obstacle(1, 100) == :buried
  expect heap.obstacle(2, 100) is none
  expect heap_of([(:bicycle, 0), (:pram, 2)]).obstacle(0, 100) == :buried
  expect heap_of([(:bicycle, 2), (:pram, 0)]).obstacle(0, 100) is none
}

test "lifting a piece exposes the one under it" {
  var heap = heap_of([(:bicycle, 0), (:pram, 1)])
  heap.lift(1, :left, 100)
  expect heap.can_lift(0, 100)
  expect heap.obstacle(1, 100) == :gone
}

test "the magnet holds only iron, but a hook brings up anything, even from underneath" {
  var heap = heap_of([(:cup, 0), (:tyre, 2), (:pram, 2), (:bicycle, 4)], hooks: [(3, 0), (0, 1)])
  expect heap.obstacle(0, 100) == :not_iron
  heap.lift(3, :right, 100)
  expect (heap.haul(:left), heap.haul(:right)) == (0, 20 + 40 - 10)
  expect heap.hooks.is_empty() and heap.holds(2)
}

test "the crane bears exactly 100 kg, and no more" {
  expect heap_of([(:safe, 0), (:pram, 2)], hooks: [(1, 0)]).can_lift(1, 100)
  expect heap_of([(:safe, 0), (:trolley, 2)], hooks: [(1, 0)]).obstacle(1, 100) == :too_heavy
}

test "any crane bears exactly its limit, and no more" {
  for limit in 80..=150 by 10 {
    // The safe weighs 80 kg, each cone 10 and the boot 5.
    var pieces: List<(Kind, Int)> = [(:boot, 0)] + List.filled((limit - 80) / 10, (Kind.cone, 0))
    safe = pieces.size
    pieces.push((:safe, 4))
    hooks = List.filled_by(safe, id => (Int(safe), Int(id)))
    expect heap_of(pieces, hooks: hooks[1..]).can_lift(safe, limit)
    expect heap_of(pieces, hooks: hooks).obstacle(safe, limit) == :too_heavy
  }
}

test "a loop is weighed once and paid for once" {
  var heap = heap_of([(:anchor, 0), (:handcart, 2)], hooks: [(0, 1), (1, 0)])
  expect heap.weight(heap.load(0)) == 100
  heap.lift(0, :left, 100)
  expect heap.haul(:left) == 12 + 8
}

test "a piece can be lifted off the hook that it hangs from" {
  var heap = heap_of([(:safe, 0), (:bathtub, 2)], hooks: [(1, 0)])
  expect heap.obstacle(1, 100) == :too_heavy
  heap.lift(0, :left, 100)
  expect heap.load(1) == [1] and heap.can_lift(1, 100)
}

test "a snip cuts one hook, and leaves the one that runs the other way" {
  var heap = heap_of([(:safe, 0), (:bathtub, 2)], hooks: [(0, 1), (1, 0)])
  heap.snip(Hook { from: 0, to: 1 })
  expect heap.can_lift(0, 100) and heap.obstacle(1, 100) == :too_heavy
}

test "a number that's no piece's can't be lifted" {
  expect heap_of([(:safe, 0)]).obstacle(each(-1, 1), 100) == :gone
}
