// What the canvases show, read back a pixel at a time.
import test_tabs { BrowserTab, TestColor, css, wait }
import ../picture/geometry { beam_y, point, snip_at, width }
import ../picture/shapes { risky }
import ../playing { labels, open_game, play, remarks, trace }
import ../rules/heap { Side }

with test_tabs

test "the picture has a blue sky over brown mud" {
  tab = open_game()
  wait(100ms)
  box = tab.bounding_box(css("#backdrop"))
  sky = tab.color_at(css("#backdrop"), box.width / 2.0, box.height * 0.1)
  mud = tab.color_at(css("#backdrop"), box.width * 0.4, box.height * 0.99)
  expect sky.b > sky.r and mud.r > mud.b
}

// The color of the picture near the middle of a move's button. The offset is in the picture's
// units.
fn color_near(tab: BrowserTab, move: Str, right: F64, down: F64) -> TestColor {
  (button, canvas) = (tab.bounding_box(move), tab.bounding_box(css("#scene")))
  unit = canvas.width / width
  x = button.x + button.width / 2.0 - canvas.x + right * unit
  y = button.y + button.height / 2.0 - canvas.y + down * unit
  tab.color_at(css("#scene"), x, y)
}

// This is just inside the top of a ring, clear of its arrow.
fn ring_color(tab: BrowserTab, snip: Str) -> TestColor { color_near(tab, snip, 0.0, -9.5) }

fn is_pale(color: TestColor) -> Bool { color.a == 255 and color.r > 180 and color.b > 150 }
fn is_dark(color: TestColor) -> Bool { color.a == 255 and color.r < 80 and color.b < 80 }
fn is_green(color: TestColor) -> Bool { color.g > color.r + 50 }
fn is_amber(color: TestColor) -> Bool { color.r > color.g + 40 and color.g > color.b + 80 }

fn has_pale_tag(tab: BrowserTab, piece: Str) -> Bool {
  is_pale(color_near(tab, "Lift the {piece}", 0.0, 39.5))
}

test "only exposed iron has a pale tag, and the tags follow the game" {
  tab = open_game()
  tab.resize(1700, 1000)
  wait(300ms)
  expect ["pram", "anchor", "bedspring"].all(piece => has_pale_tag(tab, piece))
  expect not ["tandem", "handcart", "safe", "tyre"].any(piece => has_pale_tag(tab, piece))
  play(tab, "Lift the milk churn")
  expect has_pale_tag(tab, "tandem") and has_pale_tag(tab, "handcart")
}

test "a ring's arrow points to the piece that hangs" {
  tab = open_game()
  tab.resize(1700, 1000)
  wait(300ms)

  // The cone lies to the left of the safe, and the bell to its right. These points are on a barb.
  for (piece, way) in [("traffic cone", -1.0), ("brass bell", 1.0)] {
    snip = "Snip the {piece} from the safe"
    expect is_dark(color_near(tab, snip, 2.5 * way, -4.0))
    expect is_pale(color_near(tab, snip, -2.5 * way, -4.0))
  }
}

test "the picture lights up what's traced, and a lifted piece lands in the lifter's skip" {
  tab = open_game()
  tab.hover("Lift the milk churn")
  wait(300ms)
  expect is_green(ring_color(tab, "Snip the anchor from the milk churn"))
  expect not is_green(ring_color(tab, "Snip the brass bell from the safe"))
  play(tab, "Lift the milk churn")
  unit = tab.bounding_box(css("#scene")).width / width
  over_skips = [82.0, 1118.0].map(x => tab.color_at(css("#scene"), x * unit, 272.0 * unit).a)
  expect over_skips == [255, 0]
}

// Cutting the loop under the tandem frees £38. No other snip leaves a prize within the limit.
test "the safe waits are counted, and marked when asked for" {
  tab = open_game()
  tab.hover(css("h1"))
  expect remarks(tab) == ["Safe waits: 16 of 17 hooks."]
  expect not is_green(ring_color(tab, "Snip the brass bell from the safe"))
  tab.click("Safe waits")
  wait(300ms)
  expect is_green(ring_color(tab, "Snip the brass bell from the safe"))
  expect is_amber(ring_color(tab, "Snip the bathtub from the tandem"))
}

// How many of the rings on the page have a color.
fn count_rings(tab: BrowserTab, has_color: fn(TestColor) -> Bool) -> Int {
  labels(tab, ".ring").count(snip => has_color(color_near(tab, snip, 0.0, -9.0)))
}

test "rings are dark while their player has to lift, and a free snip can be marked safe" {
  set_time_limit(120s)
  tab = open_game(heap: 7, rations: (0, 0))
  tab.resize(1700, 1000)
  tab.press("s")
  tab.press("escape")
  wait(300ms)
  expect count_rings(tab, is_dark) == 17
  for piece in ["oil drum", "delivery bike", "bathtub"] { play(tab, "Lift the {piece}") }
  tab.press("escape")
  wait(300ms)
  expect (count_rings(tab, is_green), count_rings(tab, is_amber)) == (9, 1)
}

fn is_red(color: TestColor) -> Bool { color.r > color.g + 60 and color.r > color.b + 60 }

// The colors along the middle of the dial's figures, once the crane is over a piece.
fn dial_over(tab: BrowserTab, lift: Str) -> List<TestColor> {
  tab.hover(lift)
  wait(2s)
  (button, canvas) = (tab.bounding_box(lift), tab.bounding_box(css("#scene")))
  down = beam_y - (button.y + button.height / 2.0 - canvas.y) * width / canvas.width
  List.filled_by(30, step => color_near(tab, lift, F64(step - 30), down))
}

test "the dial shows an overload just when the load is over the chosen limit" {
  set_time_limit(120s)
  (heap, limit, piece, is_over) =
    each((7, 80, "oil drum", true), (7, 90, "oil drum", false), (2, 120, "bathtub", false))
  tab = open_game(heap: heap, limit: limit)
  tab.resize(1700, 1000)
  colors = dial_over(tab, "Lift the {piece}")
  expect colors.any(is_red) == is_over and colors.any(is_green) == not is_over
}

// What's in each of the five places on a bank, and a sixth below them.
fn bank(tab: BrowserTab, side: Side) -> Text {
  unit = tab.bounding_box(css("#scene")).width / width
  List
    .filled_by(6, place => {
      at = (snip_at(side, place) + point(22.0, 0.0)) * unit
      match tab.color_at(css("#scene"), at.x, at.y).a {
        255 => "X"
        0 => "."
        else => "x"
      }
    })
    .join("")
}

test "each bank shows its player's ration, with the spent snips faded" {
  tab = open_game()
  wait(300ms)
  expect [bank(tab, :left), bank(tab, :right)] == ["......", "......"]
  rationed = open_game(rations: (2, 5))
  play(rationed, "Snip the anchor from the milk churn")
  expect [bank(rationed, :left), bank(rationed, :right)] == ["Xx....", "XXXXX."]
}

// Whether a line from the middle of a narrow piece to its right edge meets the very amber of a
// prize.
fn glows_amber(tab: BrowserTab, piece: Str) -> Bool {
  for right in 0..64 {
    color = color_near(tab, "Lift the {piece}", F64(right), 0.0)
    if (color.r << 16 | color.g << 8 | color.b) == Int(risky) { return true }
  }

  false
}

test "of two equal prizes, the trace, the amber glow and the panel all pick the same one" {
  set_time_limit(120s)
  tab = open_game(heap: 12, limit: 150)
  expect trace(tab, "Lift the racing bike").last() == "Red could then lift the safe for £45."
  wait(300ms)
  expect ["safe", "traffic cone", "penny-farthing"].map(piece => glows_amber(tab, piece))
    == [true, true, false]
  play(tab, "Lift the racing bike")
  tab.hover("Lift the penny-farthing")
  expect tab.texts(css(".totals strong")) == ["£45"] and tab.count(css(".totals.refused")) == 0
  tab.hover(css("h1"))
  expect remarks(tab)[0] == "Lifting the safe would bring in £45."
}
