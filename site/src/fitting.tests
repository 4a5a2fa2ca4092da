// The page fits a window of any shape.
import test_tabs { BrowserTab, css }
import ./playing { heap_title, last_ring, open_game, open_on_phone, play }

with test_tabs

// The log scrolls, so this is how much of it there's room to see.
fn log_height(tab: BrowserTab) -> F64 {
  (main, newest) = (tab.bounding_box(css("main")), tab.bounding_box(css(".log li:first-child")))
  main.y + main.height - newest.y
}

test "the moves so far can be read on a phone that's held sideways" {
  tab = open_game()
  play(tab, "Lift the anchor")
  tab.resize(844, 390)
  expect log_height(tab) >= tab.bounding_box(css(".log li")).height
}

test "a phone shows which heap is being played" { expect open_on_phone().is_visible("Heap 1") }

test "the whole heap fits a phone" {
  tab = open_on_phone()
  expect not tab.overflows_horizontally(css("html"))
  expect tab.bounding_boxes(css(".target")).all(box => box.x >= 0.0 and box.x + box.width <= 390.0)
}

test "a window of any shape shows all that a large one does, with nothing cut off" {
  set_time_limit(120s)
  (rations, limit) = each((none, none), (some((5, 0)), none), (some((5, 0)), some(150)))
  tab = open_game(heap: 9999, rations: rations, limit: limit)
  play(tab, last_ring(tab))
  tab.hover(css("h1"))
  tab.focus(css("#piece-19"))
  everything = tab.screen()
  for width in [320, 390, 600, 720, 844, 1024, 1700] {
    for height in [390, 600, 1000] {
      tab.resize(width, height)
      expect tab.screen() == everything and not tab.overflows_horizontally(css("html"))
      expect log_height(tab) >= tab.bounding_box(css(".log li")).height
    }
  }
}

test "the crane's limit is clear of the buttons, however narrow the window is" {
  set_time_limit(120s)
  tab = open_game(heap: 9999, has_touch: true, limit: 150)
  for width in [320, 390, 580, 720] {
    tab.resize(width, 760)
    expect heap_title(tab) == "Heap 9999 · 150 kg"
    expect not tab.overflows_horizontally(css("hgroup"))
    expect not tab.bounding_box(css(".heap-number")).overlaps(tab.bounding_box("Mute"))
  }
}
