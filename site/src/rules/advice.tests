import ./dealing { deal }
import ./samples { game_of, snip }

test "the best lift is judged by its whole load, and by what the crane can bear" {
  game = game_of([(:cup, 0), (:racer, 2), (:oil_drum, 5), (:safe, 7), (:anchor, 9)], hooks: [
    (2, 0), (3, 4),
  ])
  expect best_lift(game) == Move.lift(2)
  expect best_lift(game_of([(:cup, 0)])) is none
}

test "the best prize is the most valuable, or the first of two that are equal" {
  expect best_prize(game_of([(:bicycle, 0), (:racer, 4)])) == Prize { id: 1, value: 30 }
  expect best_prize(game_of([(:cone, 0), (:safe, 2), (:penny_farthing, 4)], hooks: [(1, 0)]))
    == Prize { id: 1, value: 45 }
  expect best_prize(game_of([(:anchor, 0)])) is none
}

test "a snip that frees a prize isn't a safe wait" {
  game = game_of([(:safe, 0), (:anchor, 2), (:pram, 4), (:tyre, 6)], hooks: [(0, 1), (2, 3)])
  expect safe_waits(game) == [snip(2, 3)]
}

test "with a prize on offer, the only safe wait is one that cuts it off" {
  game = game_of([(:cup, 0), (:pram, 2), (:trolley, 4), (:tyre, 6)], hooks: [(1, 0), (2, 3)])
  expect safe_waits(game) == [snip(1, 0)]
}

test "cutting the rubbish off a bicycle makes a prize of it" {
  game = game_of([(:cone, 0), (:bicycle, 2)], hooks: [(1, 0)])
  expect not offers_a_prize(game) and safe_waits(game).is_empty()
}

test "a lift uncovers what was under any part of its load, unless something else lies there too" {
  game = game_of(
    [(:cup, 0), (:safe, 2), (:bell, 6), (:pram, 1), (:trolley, 3), (:oil_drum, 6)],
    hooks: [(3, 5)],
  )
  expect uncovered_by(game, :lift(3)) == [0, 2]
  expect uncovered_by(game, snip(3, 5)).is_empty()
}

test "a load that's worth just £20 is a prize, and one that's worth £19 isn't" {
  expect offers_a_prize(game_of([(:bicycle, 0)]))
  expect not offers_a_prize(game_of([(:anchor, 0), (:churn, 2), (:oil_drum, 4)], hooks: [
    (0, 1), (1, 2),
  ]))
}

test "the safe waits on heap 7 are fewer with a bigger crane" {
  (limit, count) = each((80, 17), (100, 16), (120, 15), (150, 13))
  expect safe_waits(Game { heap: deal(7), turn: :left, limit }).size == count
}
