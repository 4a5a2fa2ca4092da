// What the mouse, a screen reader, Space and Enter do, and what holds for every press. A finger's
// two taps are in tapping.tests.
import random
import test_tabs { BrowserTab, becomes_true, css, wait }
import ./hands { Hand }
import ./playing { heading, log, open_game, order_behind, outlasts_a_lift, play, scores }

with test_tabs

// Unlike `click`, this doesn't move the mouse first.
fn click_in_place(tab: BrowserTab) {
  tab.pointer_down()
  tab.pointer_up()
  wait(outlasts_a_lift)
}

const drum_lifted = "Blue lifted the oil drum, the pram and the garden gate for £14."

test "pointing at a piece and clicking lifts it" {
  tab = open_game(heap: 7)
  tab.hover("Lift the oil drum")
  click_in_place(tab)
  expect log(tab) == [drum_lifted]
}

test "once a key has changed the trace, a click only traces what's under the mouse" {
  set_time_limit(120s)
  (key, traced) = each(
    ("h", "Lift the pram"),
    ("left", "Snip the garden gate from the pram"),
    ("escape", "Blue’s turn"),
  )
  tab = open_game(heap: 7)
  tab.hover("Lift the oil drum")
  tab.press(key)
  wait(2s)
  expect heading(tab) == traced
  click_in_place(tab)
  expect log(tab).is_empty() and heading(tab) == "Lift the oil drum"
  click_in_place(tab)
  expect log(tab) == [drum_lifted]
}

test "a click only traces a piece that a move has left under a still mouse" {
  tab = open_game()
  tab.hover("Snip the anchor from the milk churn")
  click_in_place(tab)
  expect heading(tab) == "Red’s turn"
  click_in_place(tab)
  expect log(tab).size == 1 and heading(tab) == "Lift the anchor"
  click_in_place(tab)
  expect log(tab)[0] == "Red lifted the anchor for £12."
}

test "a screen reader's click, with no press behind it, traces a move, and a second makes it" {
  tab = open_game(heap: 7)
  tab.fire_event("Lift the oil drum", "click")
  wait(outlasts_a_lift)
  expect heading(tab) == "Lift the oil drum" and log(tab).is_empty()
  tab.fire_event("Lift the oil drum", "click")
  wait(outlasts_a_lift)
  expect log(tab) == [drum_lifted]
}

// A test's tab has no stylus, so this asks how each kind of press would be taken.
test "a stylus taps as a finger does, and a mouse doesn't" {
  expect is_tap(PointerEvent { touch: true }) and not is_tap(PointerEvent {})
  expect is_tap(PointerEvent { pen: true })
}

test "Space makes the move that an arrow key has traced" {
  tab = open_game()
  tab.press("down")
  expect heading(tab) == "Lift the anchor"
  tab.press("space")
  wait(outlasts_a_lift)
  expect log(tab) == ["Blue lifted the anchor for £12."]
}

test "if the mouse has traced another move, Enter traces its own before it makes it" {
  tab = open_game()
  tab.focus("Lift the anchor")
  tab.hover("Lift the milk churn")
  tab.press("enter")
  wait(outlasts_a_lift)
  expect log(tab).is_empty() and heading(tab) == "Lift the anchor"
  tab.press("enter")
  wait(outlasts_a_lift)
  expect log(tab) == ["Blue lifted the anchor for £12."]
}

test "however the mouse and the keys are mixed, Enter only makes the move that's traced" {
  set_time_limit(120s)
  heap = each(1..=3)
  tab = open_game(heap: heap)
  tab.set_reduced_motion(true)
  var rng = random.new(heap), moves_made = 0
  for _ in 0..12 {
    tab.press(["up", "down", "left", "right"][rng.below(4)])
    match rng.below(6) {
      0 => tab.hover(css(".ring:last-child"))
      1 => tab.hover(css("h1"))
      2 => tab.press("u")
      3 => tab.press("h")
      else => {}
    }

    wait(1s)
    (traced, logged) = (heading(tab), log(tab).size)
    tab.press("enter")
    wait(500ms)
    if log(tab).size == logged { continue }
    expect traced == order_behind(log(tab)[0])
    moves_made += 1
  }

  expect moves_made > 0
}

test "after a hint, Enter makes the hinted move and not the one that had the focus" {
  tab = open_game()
  play(tab, "Snip the bathtub from the tandem")
  tab.focus("Lift the anchor")
  tab.press("h")
  wait(2s)
  tab.press("enter")
  wait(outlasts_a_lift)
  expect scores(tab) == ["Blue £0", "Red £38"]
}

const hint_made = "Blue lifted the pram and the garden gate for £12."

fn open_with_hint() -> BrowserTab {
  tab = open_game(heap: 7)
  tab.press("h")
  expect becomes_true(2s, () => tab.is_visible("Lift it"))
  tab
}

fn cross_heap(tab: BrowserTab) {
  tab.hover("Lift the oil drum")
  tab.hover(css("h1"))
}

test "Enter makes a hint that has come back after the mouse crossed the heap" {
  tab = open_with_hint()
  cross_heap(tab)
  tab.press("enter")
  wait(outlasts_a_lift)
  expect log(tab) == [hint_made]
}

test "Enter works a control that has been given the focus since the hint" {
  tab = open_with_hint()
  is_focused_first = each(true, false)
  if is_focused_first { tab.focus("Safe waits") }
  cross_heap(tab)
  if not is_focused_first { tab.focus("Safe waits") }
  tab.press("enter")
  wait(outlasts_a_lift)
  expect tab.attribute("Safe waits", "aria-pressed") == "true" and log(tab).is_empty()
}

// What a person may do between a hint and Enter, without giving the focus to a control.
type Detour = cross_heap | rest_on_hint | rest_on_other | click_title | read_help

fn Detour.follow(self, tab: BrowserTab) {
  match self {
    :cross_heap => cross_heap(tab)
    :rest_on_hint => tab.hover("Lift the pram")
    :rest_on_other => tab.hover("Lift the oil drum")
    :click_title => tab.click(css("h1"))
    :read_help => {
      tab.press("?")
      tab.click("Back to the canal")
      tab.hover(css("h1"))
    }
  }
}

test "after any two detours, Enter makes the hint just if it's shown" {
  set_time_limit(120s)
  first = Detour.all[each(0..Detour.all.size)]
  tab = open_game(heap: 7)
  tab.set_reduced_motion(true)
  for second in Detour.all {
    tab.press("h")
    expect becomes_true(2s, () => tab.is_visible("Lift it"))
    for detour in [first, second] { detour.follow(tab) }
    is_shown = tab.is_visible("Lift it")
    expect is_shown == (second != :rest_on_other)
    tab.press("enter")
    wait(500ms)
    expect log(tab) == if is_shown { [hint_made] } else { [] }
    tab.press("u")
  }
}

// Hint picks the pram on heap 7.
const pram = "Lift the pram"

// The ways in which the trace can change.
type Stir = nothing | hint | escape | arrow | nudge

fn Stir.happen(self, tab: BrowserTab, step: Int) {
  match self {
    :nothing => {}
    :hint => {
      tab.press("h")
      wait(450ms)
    }
    :escape => tab.press("escape")
    :arrow => tab.press("left")
    :nudge => {
      box = tab.bounding_box(pram)
      tab.point_at(pram, box.width / 2.0 + F64(step), box.height / 2.0)
    }
  }
}

test "whatever happens before and during a press, it only makes the move that it found traced" {
  set_time_limit(120s)
  (hand, begins_blank) = (each(Hand.mouse, Hand.finger, Hand.space, Hand.enter), each(true, false))
  tab = open_game(heap: 7)
  tab.set_reduced_motion(true)
  var rng = random.new(Int(hand))
  for during in Stir.all {
    hand.reach(tab, pram)
    if begins_blank {
      tab.press("escape")
    } else {
      for step in 1..=2 { Stir.all[rng.below(Stir.all.size)].happen(tab, step) }
    }

    traced = heading(tab)
    hand.press(tab, pram)
    during.happen(tab, 3)
    hand.release(tab)
    wait(500ms)
    if log(tab).first() is some(report) {
      expect order_behind(report) == traced
      tab.press("u")
    } else if hand == :mouse and during == :nothing {
      expect traced != pram and heading(tab) == pram
    }

    tab.press("escape")
  }
}

test "a finger that's already down doesn't make a hint whose button appears under it" {
  tab = open_game(heap: 7, has_touch: true)
  Stir.hint.happen(tab, 0)
  (button, panel) = (tab.bounding_box("Lift it"), tab.bounding_box(css(".trace")))
  tab.press("escape")
  tab.finger_down(css(".trace"), panel.width / 2.0, button.y - panel.y + 5.0)
  Stir.hint.happen(tab, 0)
  tab.finger_up()
  wait(outlasts_a_lift)
  expect log(tab).is_empty()
  play(tab, "Lift it")
  expect log(tab) == ["Blue lifted the pram and the garden gate for £12."]
}
