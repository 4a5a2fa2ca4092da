// Whose turn it is while a move is acted out, and how a rival takes its own.
import test_tabs { becomes_true, css, open_tab, wait }
import ./playing { heading, log, open_game, outlasts_a_lift, play, remarks, scores, telling_heap }

with test_tabs

test "the score waits for the load to land, and no move can be made meanwhile" {
  tab = open_game()
  tab.click("Lift the anchor")
  tab.click("Lift the milk churn")
  wait(1s)
  expect scores(tab) == ["Blue £0", "Red £0"] and log(tab).is_empty()
  wait(outlasts_a_lift - 1s)
  expect log(tab) == ["Blue lifted the anchor for £12."]
}

test "a move can be made while the crane is still straining at a refused one" {
  tab = open_game()
  tab.click("Lift the bedspring")
  wait(300ms)
  play(tab, "Lift the anchor")
  expect log(tab) == ["Blue lifted the anchor for £12."]
}

test "the first visit is a game against Nipper, who takes the prize that's left" {
  tab = open_tab("/")
  tab.set_frame_rate(4)
  tab.click("Snip the bathtub from the tandem")
  expect becomes_true(10s, () => log(tab).size == 2)
  expect log(tab)[0] == "Nipper lifted the bedspring and the tandem for £38."
  expect scores(tab) == ["You £0", "Nipper £38"]
}

test "the player can't move for the rival" {
  tab = open_game(against: "Mags")
  tab.click("Snip the old boot from the bicycle")
  expect becomes_true(2s, () => tab.texts(css(".to-move")) == ["Mags £0"])
  tab.click("Snip the bathtub from the tandem")
  wait(10s)
  expect log(tab).size == 2 and log(tab)[0].starts_with("Mags ")
  expect tab.count("Snip the bathtub from the tandem") == 1
}

test "the rival who was chosen is the one who plays" {
  (rival, opening) = each(
    ("Nipper", "Snip the milk churn from the bedspring"),
    ("Mags", "Lift the milk churn"),
    ("Old Tom", "Lift the bedspring"),
  )
  tab = open_game(against: rival, heap: telling_heap, starter: rival)
  expect becomes_true(2s, () => heading(tab) != "{rival}’s turn")
  expect heading(tab) == opening
  wait(4s)
  expect log(tab).size == 1 and tab.count(opening) == 0
}

test "the keys for Hint, Undo and Stop tracing don't disturb a rival's opening move" {
  tab = open_game(against: "Nipper", starter: "Nipper")
  expect becomes_true(2s, () => heading(tab) == "Lift the milk churn")
  tab.press("h")
  tab.press("u")
  tab.press("escape")
  wait(500ms)
  expect heading(tab) == "Lift the milk churn" and tab.count(css("#confirm")) == 0
  expect remarks(tab)
    == ["Uncovers the handcart and the tandem.", "You would have no prize to lift."]
  wait(4s)
  expect scores(tab) == ["You £0", "Nipper £17"]
}

test "on every turn, the rival thinks and then traces its move before making it" {
  tab = open_game(against: "Nipper")
  tab.set_reduced_motion(true)
  for (move, reply) in [
    ("Lift the milk churn", "Snip the tandem from the delivery bike"),
    ("Snip the bathtub from the tandem", "Snip the tandem from the handcart"),
  ] {
    tab.click(move)
    wait(450ms)
    expect heading(tab) == "Nipper’s turn"
    wait(600ms)
    expect heading(tab) == reply and tab.count(reply) == 1
    wait(2s)
    expect tab.count(reply) == 0
  }
}

test "a rival traces its opening again if the same game is started afresh" {
  tab = open_game(against: "Nipper", starter: "Nipper")
  expect becomes_true(2s, () => heading(tab) == "Lift the milk churn")
  tab.click("New game")
  tab.type("Heap number", "1")
  tab.type("First move", "Nipper")
  tab.click("Start")
  wait(600ms)
  expect heading(tab) == "Lift the milk churn"
  wait(4s)
  expect scores(tab) == ["You £0", "Nipper £17"]
}
