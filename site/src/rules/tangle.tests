fn hooks_of(pairs: [(Int, Int)]) -> List<Hook> { pairs.map(((from, to)) => Hook { from, to }) }

test "a piece with no hooks comes up alone" { expect reachable([], 4) == [4] }

test "a hook pulls only one way" {
  hooks = hooks_of([(1, 2), (0, 1)])
  expect reachable(hooks, 0) == [0, 1, 2]
  expect reachable(hooks, 1) == [1, 2]
}

test "a piece is counted once, whether it's in a loop or is reached by two routes" {
  expect reachable(hooks_of([(0, 1), (1, 2), (2, 0)]), 1) == [1, 2, 0]
  expect reachable(hooks_of([(0, 1), (0, 2), (1, 3), (2, 3)]), 0) == [0, 1, 2, 3]
  expect reachable(hooks_of([(0, 0)]), 0) == [0]
}

// There are few numbers, so that the hooks often meet.
type Few = Int where 0 <= it <= 5

test "what's reachable is what following every hook six times over finds" (
  pairs: List<(Few, Few)>,
  start: Few,
) {
  hooks = pairs.map(((from, to)) => Hook { from, to })
  var is_up = [false; 6]
  is_up[start] = true
  for _ in 0..6 {
    for hook in hooks {
      if is_up[hook.from] { is_up[hook.to] = true }
    }
  }

  expect reachable(hooks, start).sorted() == [0, 1, 2, 3, 4, 5].filter(piece => is_up[piece])
}
