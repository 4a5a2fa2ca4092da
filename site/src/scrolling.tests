// Tracing a move leaves the picture where it is, however the page is scrolled.
import random
import test_tabs { BoundingBox, BrowserTab, becomes_true, css, wait }
import ./playing { heading, labels, log, open_game }

with test_tabs

fn picture(tab: BrowserTab) -> BoundingBox { tab.bounding_box(css(".picture")) }

fn scroll_to_foot(tab: BrowserTab) {
  tab.scroll_by(css(".trace"), 0.0, 2000.0)
  wait(500ms)
}

test "on a phone that's scrolled to its foot, two taps on a ring snip it" {
  set_time_limit(120s)
  (width, height, heap, piece, hook) = each(
    (390, 760, 3, "handcart", "the oil drum from the bedspring"),
    (360, 740, 7, "oil drum", "the delivery bike from the bathtub"),
  )
  tab = open_game(against: "Nipper", heap: heap, has_touch: true)
  tab.resize(width, height)
  tab.tap("Lift the {piece}")
  at_top = picture(tab)
  scroll_to_foot(tab)
  scrolled = picture(tab)
  expect scrolled.y < at_top.y
  tab.tap("Snip {hook}")
  wait(1s)
  expect picture(tab) == scrolled
  expect heading(tab) == "Snip {hook}" and tab.is_visible("Snip it")
  tab.tap("Snip {hook}")
  wait(2s)
  expect log(tab).last() == "You snipped {hook}."
}

fn is_in_view(box: BoundingBox, height: Int) -> Bool {
  box.y >= 0.0 and box.y + box.height <= F64(height)
}

// The pieces and rings that can be reached without scrolling.
fn moves_in_view(tab: BrowserTab, height: Int) -> List<Text> {
  (moves, boxes) = (labels(tab, ".target"), tab.bounding_boxes(css(".target")))
  var found = List<Text>()
  for at, move in moves {
    if is_in_view(boxes[at], height) { found.push(move) }
  }

  found
}

const windows = [(390, 760), (320, 568), (740, 360), (1100, 600)]

test "no trace moves the picture, whatever came before it and however far the page is scrolled" {
  set_time_limit(120s)
  ((width, height), is_touch) = (windows[each(0..windows.size)], each(true, false))
  var rng = random.stream(width, Int(is_touch))
  tab = open_game(heap: 1 + rng.below(40), has_touch: is_touch)
  tab.resize(width, height)
  for _ in 0..10 {
    scroll_to_foot(tab)
    if rng.chance(0.25) { tab.scroll_by(css(".trace"), 0.0, -F64(rng.below(60))) }
    wait(300ms)
    before = picture(tab)
    untraced = moves_in_view(tab, height).filter(move => move != heading(tab))
    move = rng.choice(untraced) else panic("the heap is out of sight")
    if is_touch { tab.tap(move) } else { tab.hover(move) }
    wait(300ms)
    expect picture(tab) == before and heading(tab) == move
    if is_touch {
      expect tab.count(css("#confirm")) == tab.count(css("[aria-label='{move}'].allowed"))
    }
  }
}

test "a tap on Hint leaves the picture where it is, even if the hint's button is out of sight" {
  tab = open_game(heap: 7, has_touch: true)
  tab.resize(740, 360)
  before = picture(tab)
  tab.tap("Hint")
  expect becomes_true(2s, () => tab.is_visible("Lift it"))
  wait(300ms)
  expect picture(tab) == before and tab.is_focused("Lift it")
  expect not is_in_view(tab.bounding_box("Lift it"), 360)
}

test "the key for Hint brings the hint's button into view" {
  tab = open_game(heap: 7)
  tab.resize(740, 360)
  tab.press("h")
  expect becomes_true(2s, () => tab.is_visible("Lift it"))
  expect is_in_view(tab.bounding_box("Lift it"), 360)
}

// A page scrolls by whole pixels.
fn page_length(tab: BrowserTab) -> F64 { tab.bounding_box(css(".page")).height.round() }

test "a shorter trace leaves a gap at the page's foot, until the page is scrolled up" {
  tab = open_game(against: "Nipper", heap: 3, has_touch: true)
  tab.resize(390, 760)
  tab.tap("Lift the handcart")
  scroll_to_foot(tab)
  long = page_length(tab)
  tab.tap("Snip the oil drum from the bedspring")
  wait(1s)
  expect heading(tab) == "Snip the oil drum from the bedspring" and page_length(tab) == long
  tab.scroll_by(css(".trace"), 0.0, -2000.0)
  wait(500ms)
  expect page_length(tab) < long
}
