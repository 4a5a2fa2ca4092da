// Lifts, refusals and snips, as the page shows them.
import test_tabs { css }
import ./playing { log, open_game, play, remarks, scores }

with test_tabs

test "a lift takes the whole load, and passes the turn" {
  tab = open_game()
  play(tab, "Lift the milk churn")
  expect scores(tab) == ["Blue £17", "Red £0"]
  expect log(tab) == ["Blue lifted the milk churn and the anchor for £17."]
  expect tab.texts(css(".to-move")) == ["Red £0"]
  expect tab.count("Lift the anchor") == 0 and tab.count("Lift the pram") == 1
}

test "a loop is counted once, and a load that's too heavy is refused without costing the turn" {
  tab = open_game()
  play(tab, "Lift the bedspring")
  expect tab.texts(css(".totals")) == ["£70 155 of 100 kg"]
  expect remarks(tab) == ["That’s 55 kg more than the crane can bear."]
  expect tab.texts(css(".to-move")) == ["Blue £0"] and log(tab).is_empty()
}

test "a buried piece and one that isn't iron are refused" {
  tab = open_game()
  play(tab, "Lift the bicycle")
  expect remarks(tab) == ["It’s buried under the handcart and the oil drum."]
  play(tab, "Lift the tyre")
  expect remarks(tab)
    == ["It isn’t iron, so it only comes up on a hook. It hangs from the racing bike."]
  expect log(tab).is_empty()
}

test "a snip can free a prize for the other player, as the trace warns" {
  tab = open_game()
  tab.hover("Snip the bathtub from the tandem")
  expect remarks(tab) == [
    "Lightens the oil drum’s load from 195 to 105 kg.",
    "Lightens the bedspring’s load from 155 to 65 kg.",
    "Red could then lift the bedspring for £38.",
  ]
  play(tab, "Snip the bathtub from the tandem")
  play(tab, "Lift the bedspring")
  expect scores(tab) == ["Blue £0", "Red £38"]
  expect log(tab) == [
    "Red lifted the bedspring and the tandem for £38.",
    "Blue snipped the bathtub from the tandem.",
  ]
}
