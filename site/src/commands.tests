import test_tabs { BrowserTab }
import ./playing { log, open_game, play }

with test_tabs

fn three_moves_in() -> BrowserTab {
  tab = open_game()
  for move in ["Lift the anchor", "Lift the milk churn", "Snip the bathtub from the tandem"] {
    play(tab, move)
  }

  tab
}

test "holding U takes back one move, and not the whole game" {
  set_time_limit(120s)
  tab = three_moves_in()
  tab.key_down("u")
  for _ in 0..5 { tab.key_repeat("u") }
  tab.key_up("u")
  tab.reload()
  expect log(tab).size == 2
}
