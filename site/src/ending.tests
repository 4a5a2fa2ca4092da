import test_tabs { BrowserTab, css }
import ./playing { log, open_game, play, scores }
import ./rules/dealing { deal }
import ./rules/game { Game }
import ./rules/rival { Thought }

with test_tabs

const win_against_nipper: List<Text> = [
  "Lift the milk churn",
  "Snip the bathtub from the tandem",
  "Lift the handcart",
  "Snip the bathtub from the trolley",
  "Lift the delivery bike",
  "Lift the trolley",
  "Lift the bicycle",
  "Snip the tyre from the racing bike",
  "Snip the brass bell from the penny-farthing",
  "Lift the tandem",
  "Lift the penny-farthing",
  "Lift the safe",
]

fn finished_game() -> BrowserTab {
  tab = open_game(against: "Nipper")
  tab.set_reduced_motion(true)
  for move in win_against_nipper { play(tab, move) }
  tab
}

test "a whole game ends with both hauls listed, and an offer of a stronger rival" {
  set_time_limit(120s)
  tab = finished_game()
  expect tab.texts(css(".ending h2")) == ["You win by £114"]
  expect tab.texts(css(".haul h3")) == ["You £202", "Nipper £88"]
  expect tab.texts(css(".haul.right li"))
    == ["silver cup £40", "racing bike £30", "bathtub £7", "pram £6", "bedspring £3", "oil drum £2"]
  expect tab.count(css(".haul.left li")) == 10 and log(tab).size == 23
  tab.click("Take on Mags")
  expect tab.is_visible("Heap 2") and scores(tab) == ["You £0", "Mags £0"]
}

test "a finished game can be undone, or replayed with the other side first" {
  set_time_limit(120s)
  tab = finished_game()
  tab.click("Undo")
  expect tab.count(css(".ending")) == 0 and scores(tab) == ["You £152", "Nipper £88"]
  play(tab, "Lift the safe")
  play(tab, "Replay, Nipper first")
  expect tab.is_visible("Heap 1") and log(tab).size == 1 and log(tab)[0].starts_with("Nipper ")
}

// Always taking the first lift that there is, or else the first snip, loses this heap.
test "a player who loses is offered the next heap, but no stronger rival" {
  set_time_limit(120s)
  tab = open_game(against: "Nipper")
  tab.set_reduced_motion(true)
  var game = Game { heap: deal(1), turn: :left }
  while game.moves().first() is some(move) {
    play(tab, words.order(game.heap, move))
    var thought = Thought(game.after(move), :nipper)
    while not thought.is_done() { thought.try_next() }
    game = if thought.best is some(reply) { thought.game.after(reply) } else { thought.game }
  }

  expect tab.texts(css(".ending h2"))
    == ["Nipper wins by £{game.heap.haul(:right) - game.heap.haul(:left)}"]
  expect tab.texts(css(".ending button")) == ["Replay, Nipper first", "Next heap"]
  tab.click("Next heap")
  expect tab.is_visible("Heap 2") and scores(tab) == ["You £0", "Nipper £0"]
}
