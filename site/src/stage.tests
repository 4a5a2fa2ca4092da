import test_tabs { BrowserTab, TestColor, css, open_blank_tab, wait }
import ./playing { log, open_game, remarks, scores }

with test_tabs

test "the picture has a blue sky over brown mud" {
  tab = open_game()
  wait(100ms)
  box = tab.bounding_box(css("#backdrop"))
  sky = tab.color_at(css("#backdrop"), box.width / 2.0, box.height * 0.1)
  mud = tab.color_at(css("#backdrop"), box.width * 0.4, box.height * 0.99)
  expect sky.b > sky.r and mud.r > mud.b
}

// The color of the picture just inside the top of a ring, clear of its arrow.
fn ring_color(tab: BrowserTab, snip: Str) -> TestColor {
  (ring, canvas) = (tab.bounding_box(snip), tab.bounding_box(css("#scene")))
  (x, y) = (ring.x - canvas.x + ring.width * 0.5, ring.y - canvas.y + ring.height * 0.22)
  tab.color_at(css("#scene"), x, y)
}

fn is_green(color: TestColor) -> Bool { color.g > color.r + 50 }
fn is_amber(color: TestColor) -> Bool { color.r > color.g + 40 and color.g > color.b + 80 }

// Cutting the loop under the tandem frees £38. No other snip leaves a prize within the limit.
test "the safe waits are counted, and marked when asked for" {
  tab = open_game()
  tab.hover(css("h1"))
  expect remarks(tab) == ["Safe waits: 16 of 17 hooks."]
  expect not is_green(ring_color(tab, "Snip the brass bell from the safe"))
  tab.click("Safe waits")
  wait(300ms)
  expect is_green(ring_color(tab, "Snip the brass bell from the safe"))
  expect is_amber(ring_color(tab, "Snip the bathtub from the tandem"))
}

fn open_on_phone() -> BrowserTab {
  tab = open_blank_tab()
  tab.add_touch_screen()
  tab.resize(390, 800, pixel_ratio: 2.0)
  tab.set_frame_rate(4)
  tab.visit("/")
  tab
}

test "on a phone, one tap only traces, and a second on the same thing makes the move" {
  tab = open_on_phone()
  tab.tap("Snip the bathtub from the tandem")
  tab.tap("Lift the anchor")
  wait(1s)
  expect tab.texts(css(".trace h2")) == ["Lift the anchor"] and tab.is_disabled("Undo")
  tab.tap("Lift the anchor")
  wait(3200ms)
  expect log(tab) == ["You lifted the anchor for £12."]
}

test "a tapped move can be confirmed by its button, unless the crane would refuse it" {
  tab = open_on_phone()
  tab.tap("Lift the bedspring")
  expect not tab.is_visible("Lift it")
  tab.tap("Lift the anchor")
  tab.tap("Lift it")
  wait(3200ms)
  expect scores(tab)[0] == "You £12"
}

test "the whole heap fits a phone" {
  tab = open_on_phone()
  expect not tab.overflows_horizontally(css("html"))
  expect tab.bounding_boxes(css(".target")).all(box => box.x >= 0.0 and box.x + box.width <= 390.0)
}
