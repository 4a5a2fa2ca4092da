import test_tabs { becomes_true, css, open_tab, wait }
import ./playing { heap_title, last_ring, log, open_game, play, remarks, scores }

with test_tabs

test "a reload keeps the game, even in the middle of a lift, and Undo still works" {
  tab = open_game()
  play(tab, "Snip the bathtub from the tandem")
  tab.click("Lift the bedspring")
  tab.reload()
  expect scores(tab) == ["Blue £0", "Red £38"] and log(tab).size == 2
  tab.click("Undo")
  tab.reload()
  expect log(tab) == ["Blue snipped the bathtub from the tandem."]
}

test "a reload keeps the heap, the rival and who moved first" {
  set_time_limit(120s)
  (against, starter, heap) = each(
    ("A friend", "Red", 9999),
    ("Nipper", "Nipper", 21),
    ("Mags", "You", 640),
    ("Old Tom", "Old Tom", 4321),
  )
  tab = open_game(against: against, heap: heap, starter: starter)
  tab.set_reduced_motion(true)

  // The first reload comes before the player has moved, and the others after each of two moves.
  for _ in 0..3 {
    expect becomes_true(10s, () => not tab.is_disabled("Hint"))
    tab.hover(css("h1"))
    shown = tab.screen()
    tab.reload()
    expect tab.screen() == shown and tab.is_visible("Heap {heap}")
    play(tab, last_ring(tab))
  }

  expect log(tab).last()?.starts_with(starter) == true
}

// This is what people's browsers hold today, so don't change it to suit the code.
const saved_by_first_release = `{"setup":{"heap_number":4321,"rival":"mags","starter":"right"},"moves":[{"snip":{"from":8,"to":2}},{"lift":19},{"lift":11}]}`

test "a game that was saved by the first release still comes back" {
  tab = open_tab("/")
  tab.store(:local, "bout", saved_by_first_release)
  tab.reload()
  expect tab.is_visible("Heap 4321") and scores(tab) == ["You £11", "Mags £17"]
  expect log(tab) == [
    "Mags lifted the oil drum, the delivery bike and the tyre for £17.",
    "You lifted the bedspring and the handcart for £11.",
    "Mags snipped the traffic cone from the delivery bike.",
  ]
}

// And this is what the page saved, before there were rations, after five snips on heap 7.
const saved_before_rations = `{"setup":{"heap_number":7,"starter":"left"},"moves":[{"snip":{"from":10,"to":1}},{"snip":{"from":9,"to":6}},{"snip":{"from":7,"to":3}},{"snip":{"from":9,"to":4}},{"snip":{"from":19,"to":11}}]}`

test "a game that was saved before there were rations is unlimited" {
  tab = open_game(rations: (2, 2))
  tab.store(:local, "bout", saved_before_rations)
  tab.reload()
  expect scores(tab) == ["Blue £0", "Red £0"]
  expect log(tab).size == 5 and log(tab)[0] == "Blue snipped the tandem from the anchor."
}

// And this is what it saved, before there was a choice of cranes, after one lift on heap 7.
const saved_before_cranes = `{"setup":{"heap_number":7,"starter":"left","rations":{"left":2,"right":2}},"moves":[{"lift":18}]}`

test "a game that was saved before there was a choice of cranes has 100 kg" {
  tab = open_game(limit: 150)
  tab.store(:local, "bout", saved_before_cranes)
  tab.reload()
  expect heap_title(tab) == "Heap 7"
  expect scores(tab) == ["Blue £14 Snips left: 2 of 2", "Red £0 Snips left: 2 of 2"]
  expect log(tab) == ["Blue lifted the oil drum, the pram and the garden gate for £14."]
  play(tab, "Lift the bathtub")
  expect remarks(tab) == ["That’s 35 kg more than the crane can bear."] and log(tab).size == 1
}

test "a saved game on a heap that doesn't exist is ignored" {
  tab = open_tab("/")
  tab.store(:local, "bout", saved_by_first_release.replace("4321", each("0", "10000")))
  tab.reload()
  expect tab.is_visible("Heap 1") and scores(tab) == ["You £0", "Nipper £0"]
}

test "the game goes on when there's no room to save it" {
  tab = open_game()
  tab.set_storage_full(true)
  play(tab, "Lift the anchor")
  play(tab, "Lift the milk churn")
  expect scores(tab) == ["Blue £12", "Red £5"]
}

test "a rival who was about to move still does so after a reload" {
  tab = open_game(against: "Mags")
  tab.click("Lift the anchor")
  tab.reload()
  tab.set_frame_rate(4)
  wait(6s)
  expect log(tab).size == 2
}

test "two tabs play on separately, and a reload brings back the one that moved last" {
  first = open_game()
  second = open_tab("/")
  second.set_frame_rate(4)
  play(first, "Lift the anchor")
  play(second, "Lift the milk churn")
  expect scores(first) == ["Blue £12", "Red £0"] and scores(second) == ["Blue £17", "Red £0"]
  first.reload()
  expect scores(first) == ["Blue £17", "Red £0"]
}

test "a saved game stops short of a move that's against the rules, and nonsense is ignored" {
  tab = open_game()
  play(tab, "Lift the anchor")
  play(tab, "Lift the milk churn")
  text = tab.stored(:local, "bout") else panic("nothing was saved")
  tab.store(:local, "bout", text.replace("18", each("1", "99", "-1")))
  tab.reload()
  expect log(tab) == ["Blue lifted the anchor for £12."]
  tab.store(:local, "bout", "nonsense")
  tab.reload()
  expect scores(tab) == ["You £0", "Nipper £0"]
}

test "a saved game with a ration that can't be chosen is ignored" {
  tab = open_game(rations: (5, 1))
  text = tab.stored(:local, "bout") else panic("nothing was saved")
  tab.store(:local, "bout", text.replace("5", each("6", "-1")))
  tab.reload()
  expect scores(tab) == ["You £0", "Nipper £0"]
}

test "a saved game with a crane that can't be chosen is ignored" {
  tab = open_game(heap: 7, limit: 120)
  tab.reload()
  expect heap_title(tab) == "Heap 7 · 120 kg"
  text = tab.stored(:local, "bout") else panic("nothing was saved")
  tab.store(:local, "bout", text.replace("120", each("0", "70", "125", "160")))
  tab.reload()
  expect heap_title(tab) == "Heap 1" and scores(tab) == ["You £0", "Nipper £0"]
}
