// Where the arrow keys take the focus.
import test_tabs { css, role, wait }
import ../playing { heading, log, open_game, outlasts_a_lift }

with test_tabs

test "the arrow keys lead to a move, and carry on from where it was once it's made" {
  tab = open_game()
  tab.press("down")
  expect tab.is_focused("Lift the anchor") and tab.texts(css(".totals")) == ["£12 55 of 100 kg"]
  tab.press("right")
  expect tab.is_focused("Snip the anchor from the milk churn")
  tab.press("enter")
  wait(2s)
  expect tab.texts(role(:status)) == ["Blue snipped the anchor from the milk churn. Red’s turn"]
  tab.press("right")
  expect tab.is_focused("Lift the milk churn")
  tab.press("u")
  expect log(tab).is_empty()
}

test "an arrow key that's held down goes on moving" {
  tab = open_game()
  tab.focus("Lift the anchor")
  tab.key_down("right")
  tab.key_repeat("right")
  expect tab.is_focused("Lift the milk churn")
}

test "the arrow keys go on from where the focused piece is now, once it has fallen" {
  tab = open_game(heap: 52)
  tab.focus("Lift the garden gate")
  tab.press("enter")
  tab.focus("Lift the anchor")
  wait(outlasts_a_lift)
  tab.press("down")
  expect tab.is_focused("Lift the tandem")
}

test "an arrow key leaves the focus where it is while Alt, Ctrl or Meta is held" {
  tab = open_game()
  tab.press("down")
  expect tab.is_focused("Lift the anchor")
  for modifier in ["alt", "ctrl", "meta"] {
    tab.press("{modifier}+down")
    expect tab.is_focused("Lift the anchor")
  }

  tab.press("down")
  expect not tab.is_focused("Lift the anchor")
}

test "the list of moves keeps the arrow keys while it has the focus" {
  tab = open_game()
  tab.press("down")
  tab.focus(css(".log"))
  for key in ["down", "up"] {
    tab.press(key)
    expect tab.is_focused(css(".log")) and heading(tab) == "Blue’s turn"
  }
}
