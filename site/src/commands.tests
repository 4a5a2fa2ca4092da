// The shortcuts.
import test_tabs { BrowserTab, becomes_true, css, wait }
import ./hands { Hand }
import ./playing { log, open_game, play, remarks }

with test_tabs

fn three_moves_in() -> BrowserTab {
  tab = open_game()
  for move in ["Lift the anchor", "Lift the milk churn", "Snip the bathtub from the tandem"] {
    play(tab, move)
  }

  tab
}

test "shortcuts work on the page, but not behind a dialog" {
  tab = open_game()
  play(tab, "Lift the anchor")
  tab.press("s")
  expect tab.attribute("Safe waits", "aria-pressed") == "true"
  tab.press("?")
  tab.press("u")
  tab.click("Back to the canal")
  expect log(tab).size == 1
  tab.press("n")
  expect tab.is_visible("Play against")
}

test "holding U takes back one move, and not the whole game" {
  set_time_limit(120s)
  tab = three_moves_in()
  tab.key_down("u")
  for _ in 0..5 { tab.key_repeat("u") }
  tab.key_up("u")
  tab.reload()
  expect log(tab).size == 2
}

test "no shortcut does anything more for being held down" {
  set_time_limit(120s)
  key = all[each(0..all.size)].keys
  tab = three_moves_in()
  tab.key_down(key)
  wait(1s)
  pressed_once = tab.screen()
  tab.key_repeat(key)
  wait(1s)
  expect tab.screen() == pressed_once
}

test "Escape puts a hint down, and the panel says how things stand again" {
  tab = open_game()
  tab.press("h")
  expect becomes_true(2s, () => tab.is_visible("Lift it"))
  tab.press("escape")
  expect not tab.is_visible("Lift it") and remarks(tab) == ["Safe waits: 16 of 17 hooks."]
}

fn expect_escape_to_end(begin_trace: fn(BrowserTab)) {
  tab = open_game()
  tab.hover(css("h1"))
  untraced = tab.screen()
  begin_trace(tab)
  wait(2s)
  expect tab.screen() != untraced
  tab.press("escape")
  expect tab.screen() == untraced
}

test "Escape ends a trace that the mouse, a finger or the focus began" {
  hand = each(Hand.mouse, Hand.finger, Hand.enter)
  expect_escape_to_end(tab => hand.point(tab, "Lift the anchor"))
}

test "Escape ends a trace that a hint or an arrow key began" {
  key = each("h", "down")
  expect_escape_to_end(tab => tab.press(key))
}

test "Escape closes a dialog, and leaves a hint that's behind it" {
  tab = open_game()
  tab.press("h")
  expect becomes_true(2s, () => tab.is_visible("Lift it"))
  tab.press(each("n", "?"))
  expect tab.count(css("dialog")) == 1
  tab.press("escape")
  expect tab.count(css("dialog")) == 0 and tab.is_visible("Lift it")
}

fn marks_safe_waits(tab: BrowserTab) -> Bool {
  tab.attribute("Safe waits", "aria-pressed") == "true"
}

test "Safe waits stays pressed through a move, Undo and a new game, but not a reload" {
  tab = open_game(heap: 7)
  tab.press("s")
  play(tab, "Lift the oil drum")
  expect log(tab).size == 1 and marks_safe_waits(tab)
  tab.click("Undo")
  expect log(tab).is_empty() and marks_safe_waits(tab)
  tab.click("New game")
  tab.type("Heap number", "1")
  tab.click("Start")
  expect tab.is_visible("Heap 1") and marks_safe_waits(tab)
  tab.reload()
  expect tab.attribute("Safe waits", "aria-pressed") == "false"
}
