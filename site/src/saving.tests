import test_tabs { open_tab, wait }
import ./playing { log, open_game, play, scores }

with test_tabs

test "a reload keeps the game, even in the middle of a lift, and Undo still works" {
  tab = open_game()
  play(tab, "Snip the bathtub from the tandem")
  tab.click("Lift the bedspring")
  tab.reload()
  expect scores(tab) == ["Blue £0", "Red £38"] and log(tab).size == 2
  tab.click("Undo")
  tab.reload()
  expect log(tab) == ["Blue snipped the bathtub from the tandem."]
}

test "a rival who was about to move still does so after a reload" {
  tab = open_game(against: "Mags")
  tab.click("Lift the anchor")
  tab.reload()
  tab.set_frame_rate(4)
  wait(6s)
  expect log(tab).size == 2
}

test "two tabs play on separately, and a reload brings back the one that moved last" {
  first = open_game()
  second = open_tab("/")
  second.set_frame_rate(4)
  play(first, "Lift the anchor")
  play(second, "Lift the milk churn")
  expect scores(first) == ["Blue £12", "Red £0"] and scores(second) == ["Blue £17", "Red £0"]
  first.reload()
  expect scores(first) == ["Blue £17", "Red £0"]
}

test "a saved game stops short of a move that's against the rules, and nonsense is ignored" {
  tab = open_game()
  play(tab, "Lift the anchor")
  play(tab, "Lift the milk churn")
  text = tab.stored(:local, "bout") else panic("nothing was saved")
  tab.store(:local, "bout", text.replace("18", each("1", "99", "-1")))
  tab.reload()
  expect log(tab) == ["Blue lifted the anchor for £12."]
  tab.store(:local, "bout", "nonsense")
  tab.reload()
  expect scores(tab) == ["You £0", "Nipper £0"]
}
