import test_tabs { BrowserTab, css, open_tab }
import ./playing { heading, heap_title, log, open_game, play, scores, snips }
import ./rules/bout { Bout, Setup }
import ./rules/dealing { deal }
import ./rules/game { Game }
import ./rules/ration { Rations }
import ./rules/rival { Rival }
import ./rules/samples { choose }
import ./rules/scrap { Limit }

with test_tabs

const win_against_nipper: List<Text> = [
  "Lift the milk churn",
  "Snip the bathtub from the tandem",
  "Lift the handcart",
  "Snip the bathtub from the trolley",
  "Lift the delivery bike",
  "Lift the trolley",
  "Lift the bicycle",
  "Snip the tyre from the racing bike",
  "Snip the brass bell from the penny-farthing",
  "Lift the tandem",
  "Lift the penny-farthing",
  "Lift the safe",
]

fn finished_game() -> BrowserTab {
  tab = open_game(against: "Nipper")
  tab.set_reduced_motion(true)
  for move in win_against_nipper { play(tab, move) }
  tab
}

test "a whole game ends with both hauls listed, and an offer of a stronger rival" {
  set_time_limit(120s)
  tab = finished_game()
  expect tab.texts(css(".ending h2")) == ["You win by £114"]
  expect tab.texts(css(".haul h3")) == ["You £202", "Nipper £88"]
  expect tab.texts(css(".haul.right li"))
    == ["silver cup £40", "racing bike £30", "bathtub £7", "pram £6", "bedspring £3", "oil drum £2"]
  expect tab.count(css(".haul.left li")) == 10 and log(tab).size == 23
  tab.click("Take on Mags")
  expect tab.is_visible("Heap 2") and scores(tab) == ["You £0", "Mags £0"]
}

test "a finished game can be undone, or replayed with the other side first" {
  set_time_limit(120s)
  tab = finished_game()
  tab.click("Undo")
  expect tab.count(css(".ending")) == 0 and scores(tab) == ["You £152", "Nipper £88"]
  play(tab, "Lift the safe")
  play(tab, "Replay, Nipper first")
  expect tab.is_visible("Heap 1") and log(tab).size == 1 and log(tab)[0].starts_with("Nipper ")
}

// Always taking the first lift that there is, or else the first snip, loses this heap.
test "a player who loses is offered the next heap, but no stronger rival" {
  set_time_limit(120s)
  tab = open_game(against: "Nipper")
  tab.set_reduced_motion(true)
  var game = Game { heap: deal(1), turn: :left, limit: 100 }
  while game.moves().first() is some(move) {
    play(tab, words.order(game.heap, move))
    game = game.after(move)
    if choose(game, :nipper) is some(reply) { game = game.after(reply) }
  }

  expect tab.texts(css(".ending h2"))
    == ["Nipper wins by £{game.heap.haul(:right) - game.heap.haul(:left)}"]
  expect tab.texts(css(".ending button")) == ["Replay, Nipper first", "Next heap"]
  tab.click("Next heap")
  expect tab.is_visible("Heap 2") and scores(tab) == ["You £0", "Nipper £0"]
}

// Opens a saved game that the right bank began, and in which both always took the first move
// listed.
fn open_finished(
  heap_number: Int,
  rival: Rival?,
  rations: Rations? = none,
  limit: Limit? = none,
) -> BrowserTab {
  var bout = Bout(Setup { heap_number, rival, starter: :right, rations, limit: limit else 100 })
  while bout.game.moves().first() is some(move) { expect bout.play(move) }
  moves = bout.moves().map(move => match move {
    :lift(id) => "\{\"lift\":{id}}"
    :snip(hook) => "\{\"snip\":\{\"from\":{hook.from},\"to\":{hook.to}}}"
  })

  opponent = if rival is some(it) { "\"{it.name}\"" } else { "null" }
  rationing = if rations is some(it) {
    ",\"rations\":\{\"left\":{it.left},\"right\":{it.right}}"
  } else {
    ""
  }

  crane = if limit is some(it) { ",\"limit\":{it}" } else { "" }
  setup =
    "\{\"heap_number\":{heap_number},\"rival\":{opponent},\"starter\":\"right\"{rationing}{crane}}"
  tab = open_tab("/")
  tab.store(:local, "bout", "\{\"setup\":{setup},\"moves\":[{moves.join(",")}]}")
  tab.reload()
  tab
}

fn card(tab: BrowserTab) -> Text { tab.texts(css(".ending h2, .ending button")).join(" | ") }

test "a stronger rival is offered only after a win, and only if there is one" {
  expect card(open_finished(5, :mags))
    == "You win by £96 | Replay, You first | Next heap | Take on Old Tom"
  expect card(open_finished(5, :keeper)) == "You win by £96 | Replay, You first | Next heap"
  expect card(open_finished(5, none)) == "Blue wins by £96 | Replay, Blue first | Next heap"
  expect card(open_finished(61, :mags)) == "It’s a draw | Replay, You first | Next heap"
}

test "at the end it's nobody's turn, and the next heap keeps the players and who starts" {
  tab = open_finished(9999, none)
  expect heading(tab) == "Fished out" and tab.count(css(".to-move")) == 0
  expect scores(tab) == ["Blue £149", "Red £181"] and tab.is_disabled("Hint")
  tab.click("Next heap")
  expect tab.is_visible("Heap 1") and tab.texts(css(".to-move")) == ["Red £0"]
}

test "every way of playing on keeps each player's own ration, and fills it again" {
  tab = open_finished(5, :mags, rations: Rations { left: 4, right: 1 })
  tab.click(each("Replay, You first", "Next heap", "Take on Old Tom"))
  expect log(tab).is_empty() and snips(tab) == ["4 of 4", "1 of 1"]
}

test "every way of playing on keeps the crane" {
  tab = open_finished(5, :mags, limit: 120)
  (way, heap) = each(("Replay, You first", 5), ("Next heap", 6), ("Take on Old Tom", 6))
  tab.click(way)
  expect log(tab).is_empty() and heap_title(tab) == "Heap {heap} · 120 kg"
}
