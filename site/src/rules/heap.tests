import ./samples { heap_of }

test "a piece is buried by a later one that shares a column, and not by one that's beside it" {
  heap = heap_of([(:bicycle, 0), (:pram, 3), (:trolley, 4)])
  expect heap.obstacle(0) is none
  expect heap.obstacle(1) == :buried
  expect heap.obstacle(2) is none
  expect heap_of([(:bicycle, 0), (:pram, 2)]).obstacle(0) == :buried
  expect heap_of([(:bicycle, 2), (:pram, 0)]).obstacle(0) is none
}

test "lifting a piece exposes the one under it" {
  var heap = heap_of([(:bicycle, 0), (:pram, 1)])
  heap.lift(1, :left)
  expect heap.can_lift(0)
  expect heap.obstacle(1) == :gone
}

test "the magnet holds only iron, but a hook brings up anything, even from underneath" {
  var heap = heap_of([(:cup, 0), (:tyre, 2), (:pram, 2), (:bicycle, 4)], hooks: [(3, 0), (0, 1)])
  expect heap.obstacle(0) == :not_iron
  heap.lift(3, :right)
  expect (heap.haul(:left), heap.haul(:right)) == (0, 20 + 40 - 10)
  expect heap.hooks.is_empty() and heap.holds(2)
}

test "the crane bears exactly 100 kg, and no more" {
  expect heap_of([(:safe, 0), (:pram, 2)], hooks: [(1, 0)]).can_lift(1)
  expect heap_of([(:safe, 0), (:trolley, 2)], hooks: [(1, 0)]).obstacle(1) == :too_heavy
}

test "a loop is weighed once and paid for once" {
  var heap = heap_of([(:anchor, 0), (:handcart, 2)], hooks: [(0, 1), (1, 0)])
  expect heap.weight(heap.load(0)) == 100
  heap.lift(0, :left)
  expect heap.haul(:left) == 12 + 8
}

test "a piece can be lifted off the hook that it hangs from" {
  var heap = heap_of([(:safe, 0), (:bathtub, 2)], hooks: [(1, 0)])
  expect heap.obstacle(1) == :too_heavy
  heap.lift(0, :left)
  expect heap.load(1) == [1] and heap.can_lift(1)
}

test "a snip cuts one hook, and leaves the one that runs the other way" {
  var heap = heap_of([(:safe, 0), (:bathtub, 2)], hooks: [(0, 1), (1, 0)])
  heap.snip(Hook { from: 0, to: 1 })
  expect heap.can_lift(0) and heap.obstacle(1) == :too_heavy
}

test "a number that's no piece's can't be lifted" {
  expect heap_of([(:safe, 0)]).obstacle(each(-1, 1)) == :gone
}
