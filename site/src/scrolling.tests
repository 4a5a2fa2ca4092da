// Tracing a move leaves the picture where it is, however the page is scrolled.
import test_tabs { BoundingBox, BrowserTab, css, wait }
import ./playing { heading, log, open_game }

with test_tabs

fn picture(tab: BrowserTab) -> BoundingBox { tab.bounding_box(css(".picture")) }

fn scroll_to_foot(tab: BrowserTab) {
  tab.scroll_by(css(".trace"), 0.0, 2000.0)
  wait(500ms)
}

test "on a phone that's scrolled to its foot, two taps on a ring snip it" {
  set_time_limit(120s)
  (width, height, heap, piece, hook) = each(
    (390, 760, 3, "handcart", "the oil drum from the bedspring"),
    (360, 740, 7, "oil drum", "the delivery bike from the bathtub"),
  )
  tab = open_game(against: "Nipper", heap: heap, has_touch: true)
  tab.resize(width, height)
  tab.tap("Lift the {piece}")
  at_top = picture(tab)
  scroll_to_foot(tab)
  scrolled = picture(tab)
  expect scrolled.y < at_top.y
  tab.tap("Snip {hook}")
  wait(1s)
  expect picture(tab) == scrolled
  expect heading(tab) == "Snip {hook}" and tab.is_visible("Snip it")
  tab.tap("Snip {hook}")
  wait(2s)
  expect log(tab).last() == "You snipped {hook}."
}
