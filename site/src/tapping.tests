// A finger's first tap traces a move, and its second makes it.
import test_tabs { becomes_true, css, wait }
import ./playing { heading, log, open_game, open_on_phone, outlasts_a_lift, scores }

with test_tabs

test "on a phone, one tap only traces, and a second on the same thing makes the move" {
  tab = open_on_phone()
  tab.tap("Snip the bathtub from the tandem")
  tab.tap("Lift the anchor")
  wait(1s)
  expect heading(tab) == "Lift the anchor" and tab.is_disabled("Undo")
  tab.tap("Lift the anchor")
  wait(outlasts_a_lift)
  expect log(tab) == ["You lifted the anchor for £12."]
}

test "a tapped move can be confirmed by its button, unless the crane would refuse it" {
  tab = open_on_phone()
  tab.tap("Lift the bedspring")
  expect not tab.is_visible("Lift it")
  tab.tap("Lift the anchor")
  tab.tap("Lift it")
  wait(outlasts_a_lift)
  expect scores(tab)[0] == "You £12"
}

test "a tap on the sky puts a tapped move down, so that the next tap only traces it again" {
  tab = open_on_phone()
  tab.tap("Lift the anchor")
  sky = tab.bounding_box(css("#scene"))
  tab.finger_down(css("#scene"), sky.width / 2.0, sky.height / 5.0)
  tab.finger_up()
  expect heading(tab) == "Your turn"
  tab.tap("Lift the anchor")
  expect tab.is_visible("Lift it") and tab.is_disabled("Undo")
}

test "a tap before the player's turn traces its move, but isn't the first of the two taps" {
  tab = open_game(against: "Nipper", has_touch: true)
  tab.resize(390, 760)
  snip = "Snip the tyre from the racing bike"
  for _ in 0..2 { tab.tap("Lift the anchor") }
  wait(1s)
  tab.tap(snip)
  expect becomes_true(10s, () => log(tab).size == 2)
  expect log(tab)[0] == "Nipper lifted the milk churn for £5."
  expect heading(tab) == snip and not tab.is_visible("Snip it")
  tab.tap(snip)
  wait(2s)
  expect tab.is_visible("Snip it") and log(tab).size == 2
  tab.tap(snip)
  expect becomes_true(2s, () => log(tab).size == 3)
  expect log(tab)[0] == "You snipped the tyre from the racing bike."
}
