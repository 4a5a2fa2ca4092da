// The page as a whole. Each of its subjects has a file of tests of its own.
import test_tabs
import ./playing { open_game }

with test_tabs

test "clicking about at random never breaks the page" {
  set_time_limit(120s)
  open_game(against: each("A friend", "Nipper"), rations: each(none, some((1, 0))))
    .run_random_steps(50)
}
