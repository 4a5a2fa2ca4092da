// Undo, on the page.
import test_tabs { wait }
import ./playing { heading, log, open_game, outlasts_a_lift, play, scores }

with test_tabs

test "Undo takes back the player's move at any point in the rival's reply" {
  set_time_limit(120s)
  tab = open_game(against: "Mags")
  expect tab.is_disabled("Undo")
  tab.click("Lift the anchor")
  wait(each(1s, outlasts_a_lift, 4s, 4600ms, 10s))
  tab.click("Undo")
  wait(10s)
  expect log(tab).is_empty() and scores(tab) == ["You £0", "Mags £0"]
  expect heading(tab) == "Your turn" and tab.count("Lift the anchor") == 1
}

test "Undo stops a lift at once" {
  tab = open_game()
  tab.click("Lift the anchor")
  wait(500ms)
  tab.click("Undo")
  play(tab, "Lift the milk churn")
  expect scores(tab) == ["Blue £17", "Red £0"]
}
