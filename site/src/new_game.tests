import test_tabs { css, wait }
import ./playing { log, open_game, play, scores }

with test_tabs

test "a new game drops a move that was under way, whoever was making it" {
  set_time_limit(120s)
  tab = open_game(against: "Old Tom")
  tab.click("Lift the anchor")
  wait(each(1s, 3200ms, 4s, 4600ms))
  tab.click("New game")
  tab.type("Heap number", "42")
  tab.click("Start")
  wait(10s)
  expect tab.is_visible("Heap 42") and log(tab).is_empty()
  expect scores(tab) == ["You £0", "Old Tom £0"] and tab.texts(css(".trace h2")) == ["Your turn"]
}

test "a rival can have the first move" {
  tab = open_game(against: "Mags")
  tab.click("New game")
  tab.type("First move", "Mags")
  tab.click("Start")
  wait(10s)
  expect log(tab).size == 1 and log(tab)[0].starts_with("Mags ")
}

test "a game can't be started on a heap that doesn't exist, and Cancel keeps the old one" {
  tab = open_game()
  play(tab, "Lift the anchor")
  tab.click("New game")
  for number in ["", "0", "10000", "seven"] {
    tab.type("Heap number", number)
    expect tab.is_disabled("Start")
  }

  tab.click("Cancel")
  expect scores(tab) == ["Blue £12", "Red £0"]
}
