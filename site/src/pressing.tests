// A press only makes a move that was already traced when it began.
import random
import test_tabs { BrowserTab, becomes_true, css, wait }
import ./hands { Hand }
import ./playing { heading, log, open_game, order_behind, outlasts_a_lift, play }

with test_tabs

// Unlike `click`, this doesn't move the mouse first.
fn click_in_place(tab: BrowserTab) {
  tab.pointer_down()
  tab.pointer_up()
  wait(outlasts_a_lift)
}

const drum_lifted = "Blue lifted the oil drum, the pram and the garden gate for £14."

test "pointing at a piece and clicking lifts it" {
  tab = open_game(heap: 7)
  tab.hover("Lift the oil drum")
  click_in_place(tab)
  expect log(tab) == [drum_lifted]
}

test "once a key has changed the trace, a click only traces what's under the mouse" {
  set_time_limit(120s)
  (key, traced) = each(
    ("h", "Lift the pram"),
    ("left", "Snip the garden gate from the pram"),
    ("escape", "Blue’s turn"),
  )
  tab = open_game(heap: 7)
  tab.hover("Lift the oil drum")
  tab.press(key)
  wait(2s)
  expect heading(tab) == traced
  click_in_place(tab)
  expect log(tab).is_empty() and heading(tab) == "Lift the oil drum"
  click_in_place(tab)
  expect log(tab) == [drum_lifted]
}

test "a click only traces a piece that a move has left under a still mouse" {
  tab = open_game()
  tab.hover("Snip the anchor from the milk churn")
  click_in_place(tab)
  expect heading(tab) == "Red’s turn"
  click_in_place(tab)
  expect log(tab).size == 1 and heading(tab) == "Lift the anchor"
  click_in_place(tab)
  expect log(tab)[0] == "Red lifted the anchor for £12."
}

// A test's tab has no stylus, so this asks how each kind of press would be taken.
test "a stylus taps as a finger does, and a mouse doesn't" {
  expect is_tap(PointerEvent { touch: true }) and not is_tap(PointerEvent {})
  expect is_tap(PointerEvent { pen: true })
}

// Hint picks the pram on heap 7.
const pram = "Lift the pram"

// The ways in which the trace can change.
type Stir = nothing | hint | escape | arrow | nudge

fn Stir.happen(self, tab: BrowserTab, step: Int) {
  match self {
    :nothing => {}
    :hint => {
      tab.press("h")
      wait(450ms)
    }
    :escape => tab.press("escape")
    :arrow => tab.press("left")
    :nudge => {
      box = tab.bounding_box(pram)
      tab.point_at(pram, box.width / 2.0 + F64(step), box.height / 2.0)
    }
  }
}

test "whatever happens before and during a press, it only makes the move that it found traced" {
  set_time_limit(120s)
  (hand, begins_blank) = (each(Hand.mouse, Hand.finger, Hand.space, Hand.enter), each(true, false))
  tab = open_game(heap: 7)
  tab.set_reduced_motion(true)
  var rng = random.new(Int(hand))
  for during in Stir.all {
    hand.reach(tab, pram)
    if begins_blank {
      tab.press("escape")
    } else {
      for step in 1..=2 { Stir.all[rng.below(Stir.all.size)].happen(tab, step) }
    }

    traced = heading(tab)
    hand.press(tab, pram)
    during.happen(tab, 3)
    hand.release(tab)
    wait(500ms)
    if log(tab).first() is some(report) {
      expect order_behind(report) == traced
      tab.press("u")
    } else if hand == :mouse and during == :nothing {
      expect traced != pram and heading(tab) == pram
    }

    tab.press("escape")
  }
}

test "a finger that's already down doesn't make a hint whose button appears under it" {
  tab = open_game(heap: 7, has_touch: true)
  Stir.hint.happen(tab, 0)
  (button, panel) = (tab.bounding_box("Lift it"), tab.bounding_box(css(".trace")))
  tab.press("escape")
  tab.finger_down(css(".trace"), panel.width / 2.0, button.y - panel.y + 5.0)
  Stir.hint.happen(tab, 0)
  tab.finger_up()
  wait(outlasts_a_lift)
  expect log(tab).is_empty()
  play(tab, "Lift it")
  expect log(tab) == ["Blue lifted the pram and the garden gate for £12."]
}

test "Space makes the move that an arrow key has traced" {
  tab = open_game()
  tab.press("down")
  expect heading(tab) == "Lift the anchor"
  tab.press("space")
  wait(outlasts_a_lift)
  expect log(tab) == ["Blue lifted the anchor for £12."]
}

test "a screen reader's click, with no press behind it, traces a move, and a second makes it" {
  tab = open_game(heap: 7)
  tab.fire_event("Lift the oil drum", "click")
  wait(outlasts_a_lift)
  expect heading(tab) == "Lift the oil drum" and log(tab).is_empty()
  tab.fire_event("Lift the oil drum", "click")
  wait(outlasts_a_lift)
  expect log(tab) == [drum_lifted]
}

test "a tap before the player's turn traces its move, but isn't the first of the two taps" {
  tab = open_game(against: "Nipper", has_touch: true)
  tab.resize(390, 760)
  snip = "Snip the tyre from the racing bike"
  for _ in 0..2 { tab.tap("Lift the anchor") }
  wait(1s)
  tab.tap(snip)
  expect becomes_true(10s, () => log(tab).size == 2)
  expect log(tab)[0] == "Nipper lifted the milk churn for £5."
  expect heading(tab) == snip and not tab.is_visible("Snip it")
  tab.tap(snip)
  wait(2s)
  expect tab.is_visible("Snip it") and log(tab).size == 2
  tab.tap(snip)
  expect becomes_true(2s, () => log(tab).size == 3)
  expect log(tab)[0] == "You snipped the tyre from the racing bike."
}
