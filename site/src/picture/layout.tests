import ../rules/dealing { HeapNumber, deal }
import ../rules/samples { heap_of }
import ./geometry { left_wall, right_wall }

test "a piece is drawn over its own columns, a level above what it lies on" {
  heap = heap_of([(:safe, 0), (:pram, 0), (:bicycle, 11)])
  expect poses(heap).map(pose => pose.at) == [point(216, 772), point(216, 672), point(952, 772)]
}

test "a lifted piece is drawn on its owner's bank" {
  var heap = heap_of([(:safe, 0), (:pram, 4)])
  heap.lift(0, :right, 100)
  heap.lift(1, :left, 100)
  expect poses(heap)[0].at.x > right_wall and poses(heap)[1].at.x < left_wall
}

test "every heap lies between the walls" (number: HeapNumber) {
  heap = deal(number)
  for id, pose in poses(heap) {
    half = span(heap.pieces[id]) / 2.0
    expect left_wall < pose.at.x - half and pose.at.x + half < right_wall
  }
}
