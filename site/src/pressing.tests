// A press only makes a move that was already traced when it began.
import test_tabs { BrowserTab, css, wait }
import ./playing { heading, log, open_game }

with test_tabs

// Unlike `click`, this doesn't move the mouse first.
fn click_in_place(tab: BrowserTab) {
  tab.pointer_down()
  tab.pointer_up()
  wait(3200ms)
}

const drum_lifted = "Blue lifted the oil drum, the pram and the garden gate for £14."

test "pointing at a piece and clicking lifts it" {
  tab = open_game(heap: 7)
  tab.hover("Lift the oil drum")
  click_in_place(tab)
  expect log(tab) == [drum_lifted]
}

test "once a key has changed the trace, a click only traces what's under the mouse" {
  set_time_limit(120s)
  (key, traced) = each(
    ("h", "Lift the pram"),
    ("left", "Snip the garden gate from the pram"),
    ("escape", "Blue’s turn"),
  )
  tab = open_game(heap: 7)
  tab.hover("Lift the oil drum")
  tab.press(key)
  wait(2s)
  expect heading(tab) == traced
  click_in_place(tab)
  expect log(tab).is_empty() and heading(tab) == "Lift the oil drum"
  click_in_place(tab)
  expect log(tab) == [drum_lifted]
}

test "a click only traces a piece that a move has left under a still mouse" {
  tab = open_game()
  tab.hover("Snip the anchor from the milk churn")
  click_in_place(tab)
  expect heading(tab) == "Red’s turn"
  click_in_place(tab)
  expect log(tab).size == 1 and heading(tab) == "Lift the anchor"
  click_in_place(tab)
  expect log(tab)[0] == "Red lifted the anchor for £12."
}
