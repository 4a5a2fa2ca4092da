// Rationed games, as the page shows them. All are on heap 7, with the left bank first.
import test_tabs { BrowserTab, becomes_true, css }
import ./playing {
  first_allowed, heading, log, open_game, play, remarks, scores, snips, survey, trace,
}

with test_tabs

const four_snips: List<Text> = [
  "Snip the old boot from the bedspring",
  "Snip the tyre from the handcart",
  "Snip the traffic cone from the penny-farthing",
  "Snip the copper kettle from the handcart",
]

const three_lifts: List<Text> = ["Lift the oil drum", "Lift the delivery bike", "Lift the bathtub"]
const kettle = "Snip the copper kettle from the handcart"
const tandem = "Snip the tandem from the anchor"

const free_turn = "You’re out of snips and can’t lift, so your snip is free."
const free_trace = "This snip is free, as there are none left and nothing can be lifted."

fn after(rations: (Int, Int)?, moves: [Text]) -> BrowserTab {
  tab = open_game(heap: 7, rations: rations)
  tab.set_reduced_motion(true)
  for move in moves { play(tab, move) }
  tab
}

fn whose_turn(tab: BrowserTab) -> List<Text> { tab.texts(css(".to-move span")) }

test "each snip spends one of a ration, and a player who has spent them all has to lift" {
  tab = after((2, 2), [])
  for at, (left, counts) in [(1, [1, 2]), (1, [1, 1]), (0, [0, 1]), (0, [0, 0])] {
    traced = trace(tab, four_snips[at])
    expect traced.has("Spends a snip, leaving {left} of 2.")
    expect traced.has("Blue would be out of snips, and would have to lift.") == (at == 3)
    expect tab.has_text(css(".trace"), "would be out of snips") == (at == 3)
    play(tab, four_snips[at])
    expect snips(tab) == counts.map(count => "{count} of 2")
    _ = survey(tab)
    expect tab.has_text(css(".trace"), "a hook at its ring") == (at < 3)
  }

  expect survey(tab) == ["You’re out of snips, so you have to lift."]
  expect tab.count(css(".ring")) == 13 and tab.count(css(".ring.allowed")) == 0
}

test "a snip that's refused says why, and changes nothing, and Hint names a lift" {
  tab = after((2, 2), four_snips)
  saved = tab.stored(:local, "bout")
  play(tab, tandem)
  expect remarks(tab) == ["You can’t snip: you have none left, and there’s a lift to make."]
  expect log(tab).size == 4 and snips(tab) == ["0 of 2", "0 of 2"] and whose_turn(tab) == ["Blue"]
  expect tab.stored(:local, "bout") == saved
  tab.click("Hint")
  expect becomes_true(2s, () => tab.is_visible("Lift it"))
}

test "a lift of three pieces wins a snip back, which a reload keeps and Undo takes away" {
  tab = after((2, 2), four_snips)
  traced = trace(tab, "Lift the oil drum")
  expect traced.has("Wins a snip back, leaving 1 of 2.")
  expect traced.has("Red would be out of snips, and would have to lift.")
  play(tab, "Lift the oil drum")
  expect log(tab)[0]
    == "Blue lifted the oil drum, the pram and the garden gate for £14, and won a snip back."
  expect snips(tab) == ["1 of 2", "0 of 2"]
  tab.reload()
  expect snips(tab) == ["1 of 2", "0 of 2"]
  tab.click("Undo")
  expect snips(tab) == ["0 of 2", "0 of 2"] and whose_turn(tab) == ["Blue"]
}

test "a lift of two pieces wins no snip back" {
  tab = after((2, 2), four_snips + ["Lift the pram"])
  expect log(tab)[0] == "Blue lifted the pram and the garden gate for £12."
  expect snips(tab) == ["0 of 2", "0 of 2"]
}

test "a lift of three pieces wins no snip back if the ration is full" {
  tab = after((2, 2), [])
  expect not trace(tab, "Lift the oil drum").any(remark => remark.contains("snip"))
  play(tab, "Lift the oil drum")
  expect log(tab) == ["Blue lifted the oil drum, the pram and the garden gate for £14."]
  expect snips(tab) == ["2 of 2", "2 of 2"]
}

test "with no ration, a snip is free just while nothing can be lifted" {
  tab = after((0, 0), three_lifts)
  expect scores(tab) == ["Blue £21 Snips left: 0 of 0", "Red £66 Snips left: 0 of 0"]
  expect not log(tab).any(line => line.contains("snip"))
  expect trace(tab, "Lift the anchor") == ["That’s 55 kg more than the crane can bear."]
  expect survey(tab) == [free_turn, "Safe waits: 9 of 10 hooks."]
  expect trace(tab, kettle).has(free_trace)
  play(tab, kettle)
  expect survey(tab).has(free_turn)
  play(tab, tandem)
  expect log(tab)[..2] == [
    "Blue snipped the tandem from the anchor, with a free snip.",
    "Red snipped the copper kettle from the handcart, with a free snip.",
  ]
  expect tab.count(css(".allowed")) == 1 and snips(tab) == ["0 of 0", "0 of 0"]
  play(tab, "Lift the anchor")
  expect log(tab)[0] == "Red lifted the anchor for £12."
}

test "a player who has snips pays even with no lift, and a replay keeps the odds" {
  set_time_limit(120s)
  tab = after((0, 3), three_lifts + [kettle])
  expect log(tab)[0] == "Red snipped the copper kettle from the handcart."
  expect snips(tab) == ["0 of 0", "2 of 3"] and survey(tab).has(free_turn)
  while not tab.is_visible("Fished out") { play(tab, first_allowed(tab)) }
  tab.click("Replay, Red first")
  expect snips(tab) == ["0 of 0", "3 of 3"] and whose_turn(tab) == ["Red"]
}

test "an unlimited game shows no count, and allows a fifth snip" {
  tab = after(none, four_snips + [tandem])
  expect scores(tab) == ["Blue £0", "Red £0"]
  expect log(tab).size == 5 and log(tab)[0] == "Blue snipped the tandem from the anchor."
}

test "a rival spends its own snips, and Undo gives both players theirs back" {
  set_time_limit(120s)
  tab = open_game(against: "Mags", heap: 7, rations: (1, 3))
  tab.set_reduced_motion(true)
  play(tab, "Lift the pram")
  expect log(tab).size == 2 and log(tab)[0].starts_with("Mags snipped")
  expect snips(tab) == ["1 of 1", "2 of 3"]
  play(tab, tandem)
  expect log(tab).size == 4 and snips(tab)[0] == "0 of 1"
  tab.click("Undo")
  expect snips(tab) == ["1 of 1", "2 of 3"]
  tab.click("Undo")
  expect snips(tab) == ["1 of 1", "3 of 3"]
}

test "a refused snip can be traced by a tap, but not confirmed" {
  tab = open_game(heap: 7, has_touch: true, rations: (0, 0))
  for _ in 0..2 { tab.tap(tandem) }
  expect heading(tab) == tandem and tab.count(css("#confirm")) == 0
  expect tab.is_disabled("Undo")
}

test "How to play explains rations" {
  tab = after((2, 2), [])
  tab.click("How to play")
  for rule in ["from 0 to 5", "3 or more pieces", "have to lift", "your snip is free"] {
    expect tab.has_text(css(".help"), rule)
  }
}
