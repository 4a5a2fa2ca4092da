// What Hint picks, and when a hint is dropped.
import test_tabs { becomes_true, css, wait }
import ./playing { heading, log, open_game, play, scores, telling_heap }

with test_tabs

test "a hint picks out a move, and waits for it to be confirmed" {
  tab = open_game()
  play(tab, "Snip the bathtub from the tandem")
  tab.click("Hint")
  expect becomes_true(2s, () => tab.is_visible("Lift it") or tab.is_visible("Snip it"))
  expect heading(tab) == "Lift the bedspring" and log(tab).size == 1
  play(tab, "Lift it")
  expect scores(tab) == ["Blue £0", "Red £38"] and not tab.is_visible("Lift it")
}

test "a hint is what Old Tom would play, whoever the opponent is" {
  tab = open_game(against: each("A friend", "Nipper", "Mags"), heap: telling_heap)
  tab.click("Hint")
  expect becomes_true(2s, () => tab.count(css("#confirm")) == 1)
  expect heading(tab) == "Lift the bedspring"
}

test "a hint that's overtaken by a move is dropped" {
  tab = open_game()
  tab.click("Hint")
  play(tab, "Lift the anchor")
  expect heading(tab) == "Red’s turn"
}

test "a hint that's overtaken by Undo is dropped" {
  tab = open_game()
  play(tab, "Snip the bathtub from the tandem")
  tab.click("Hint")
  tab.click("Undo")
  wait(2s)
  tab.hover(css("h1"))
  expect heading(tab) == "Blue’s turn" and log(tab).is_empty()
}
