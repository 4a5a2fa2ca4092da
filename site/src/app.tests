// The page as a whole. Each of its subjects has a file of tests of its own.
import test_tabs { becomes_true, css, open_tab }
import ./playing { heading, log, open_game, trace }

with test_tabs

test "README.md's example on heap 1 runs as it's shown" {
  tab = open_tab("/")
  tab.set_frame_rate(4)
  expect trace(tab, "Lift the bedspring") == ["That’s 55 kg more than the crane can bear."]
  snip = "Snip the bathtub from the tandem"
  expect trace(tab, snip).last() == "Nipper could then lift the bedspring for £38."
  expect heading(tab) == snip
  expect trace(tab, "Lift the milk churn").last() == "Nipper would have no prize to lift."
  expect tab.texts(css(".totals")) == ["£17 70 of 100 kg"]
  tab.click("Lift the milk churn")
  expect becomes_true(10s, () => log(tab).size == 2)
  expect log(tab) == [
    "Nipper snipped the tandem from the delivery bike.",
    "You lifted the milk churn and the anchor for £17.",
  ]
  expect tab.texts(css(".to-move")) == ["You £17"]
}

test "clicking about at random never breaks the page" {
  set_time_limit(120s)
  open_game(against: each("A friend", "Nipper"), rations: each(none, some((1, 0))))
    .run_random_steps(50)
}
