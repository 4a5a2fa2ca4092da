import test_tabs { BrowserTab, css, role, wait }
import ./playing {
  heading, heap_title, last_ring, log, open_game, open_on_phone, play, remarks, scores,
}

with test_tabs

test "pointing at a piece traces its load, and pointing away stops" {
  tab = open_game()
  tab.hover("Lift the milk churn")
  expect tab.texts(css(".load li")) == ["milk churn 15 kg", "anchor 55 kg"]
  expect tab.texts(css(".totals")) == ["£17 70 of 100 kg"]
  (gauge, filled) = (tab.bounding_box(css(".gauge")), tab.bounding_box(css(".gauge span")))
  expect (filled.width / gauge.width).is_near(0.7, 0.01)
  expect remarks(tab)
    == ["Uncovers the handcart and the tandem.", "Red would have no prize to lift."]
  tab.hover(css("h1"))
  expect heading(tab) == "Blue’s turn"
}

test "a lift takes the whole load, and passes the turn" {
  tab = open_game()
  play(tab, "Lift the milk churn")
  expect scores(tab) == ["Blue £17", "Red £0"]
  expect log(tab) == ["Blue lifted the milk churn and the anchor for £17."]
  expect tab.texts(css(".to-move")) == ["Red £0"]
  expect tab.count("Lift the anchor") == 0 and tab.count("Lift the pram") == 1
}

test "a loop is counted once, and a load that's too heavy is refused without costing the turn" {
  tab = open_game()
  play(tab, "Lift the bedspring")
  expect tab.texts(css(".totals")) == ["£70 155 of 100 kg"]
  expect remarks(tab) == ["That’s 55 kg more than the crane can bear."]
  expect tab.texts(css(".to-move")) == ["Blue £0"] and log(tab).is_empty()
}

test "a buried piece and one that isn't iron are refused" {
  tab = open_game()
  play(tab, "Lift the bicycle")
  expect remarks(tab) == ["It’s buried under the handcart and the oil drum."]
  play(tab, "Lift the tyre")
  expect remarks(tab)
    == ["It isn’t iron, so it only comes up on a hook. It hangs from the racing bike."]
  expect log(tab).is_empty()
}

test "a snip can free a prize for the other player, as the trace warns" {
  tab = open_game()
  tab.hover("Snip the bathtub from the tandem")
  expect remarks(tab) == [
    "Lightens the oil drum’s load from 195 to 105 kg.",
    "Lightens the bedspring’s load from 155 to 65 kg.",
    "Red could then lift the bedspring for £38.",
  ]
  play(tab, "Snip the bathtub from the tandem")
  play(tab, "Lift the bedspring")
  expect scores(tab) == ["Blue £0", "Red £38"]
  expect log(tab) == [
    "Red lifted the bedspring and the tandem for £38.",
    "Blue snipped the bathtub from the tandem.",
  ]
}

test "a move can be made with the keys alone, and the arrows carry on from where it was" {
  tab = open_game()
  tab.press("down")
  expect tab.is_focused("Lift the anchor") and tab.texts(css(".totals")) == ["£12 55 of 100 kg"]
  tab.press("right")
  expect tab.is_focused("Snip the anchor from the milk churn")
  tab.press("enter")
  wait(2s)
  expect tab.texts(role(:status)) == ["Blue snipped the anchor from the milk churn. Red’s turn"]
  tab.press("right")
  expect tab.is_focused("Lift the milk churn")
  tab.press("u")
  expect log(tab).is_empty()
}

test "shortcuts work on the page, but not behind a dialog" {
  tab = open_game()
  play(tab, "Lift the anchor")
  tab.press("s")
  expect tab.attribute("Safe waits", "aria-pressed") == "true"
  tab.press("?")
  tab.press("u")
  tab.click("Back to the canal")
  expect log(tab).size == 1
  tab.press("n")
  expect tab.is_visible("Play against")
}

test "clicking about at random never breaks the page" {
  set_time_limit(120s)
  open_game(against: each("A friend", "Nipper"), rations: each(none, some((1, 0))))
    .run_random_steps(50)
}

// The log scrolls, so this is how much of it there's room to see.
fn log_height(tab: BrowserTab) -> F64 {
  (main, newest) = (tab.bounding_box(css("main")), tab.bounding_box(css(".log li:first-child")))
  main.y + main.height - newest.y
}

test "the moves so far can be read on a phone that's held sideways" {
  tab = open_game()
  play(tab, "Lift the anchor")
  tab.resize(844, 390)
  expect log_height(tab) >= tab.bounding_box(css(".log li")).height
}

test "a phone shows which heap is being played" { expect open_on_phone().is_visible("Heap 1") }

test "a window of any shape shows all that a large one does, with nothing cut off" {
  set_time_limit(120s)
  (rations, limit) = each((none, none), (some((5, 0)), none), (some((5, 0)), some(150)))
  tab = open_game(heap: 9999, rations: rations, limit: limit)
  play(tab, last_ring(tab))
  tab.hover(css("h1"))
  tab.focus(css("#piece-19"))
  everything = tab.screen()
  for width in [320, 390, 600, 720, 844, 1024, 1700] {
    for height in [390, 600, 1000] {
      tab.resize(width, height)
      expect tab.screen() == everything and not tab.overflows_horizontally(css("html"))
      expect log_height(tab) >= tab.bounding_box(css(".log li")).height
    }
  }
}

test "the crane's limit is clear of the buttons, however narrow the window is" {
  set_time_limit(120s)
  tab = open_game(heap: 9999, has_touch: true, limit: 150)
  for width in [320, 390, 580, 720] {
    tab.resize(width, 760)
    expect heap_title(tab) == "Heap 9999 · 150 kg"
    expect not tab.overflows_horizontally(css("hgroup"))
    expect not tab.bounding_box(css(".heap-number")).overlaps(tab.bounding_box("Mute"))
  }
}
