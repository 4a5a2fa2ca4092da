// What the trace shows once a move has been acted out, if something was pointed at meanwhile.
import test_tabs { BrowserTab, becomes_true, css, wait }
import ./playing { open_game, open_on_phone, remarks }

with test_tabs

fn heading(tab: BrowserTab) -> Text { tab.texts(css(".trace h2")).join("") }

// Clicks a move, and moves the mouse by one pixel while it's acted out.
fn click_unsteadily(tab: BrowserTab, move: Str) {
  box = tab.bounding_box(move)
  tab.click(move)
  wait(300ms)
  tab.point_at(move, box.width / 2.0 + 1.0, box.height / 2.0)
  wait(3s)
}

// The rival traces its move for 900 ms before it makes it.
fn wait_until_rival_acts_out(tab: BrowserTab, move: Str) {
  expect becomes_true(10s, () => heading(tab) == move)
  wait(1100ms)
  expect heading(tab) == move
}

test "a hook isn't traced once it's snipped, though the mouse moved on its ring" {
  tab = open_game()
  click_unsteadily(tab, "Snip the anchor from the milk churn")
  expect heading(tab) != "Snip the anchor from the milk churn"
  tab.hover(css("h1"))
  expect heading(tab) == "Red’s turn" and remarks(tab) == ["Safe waits: 15 of 16 hooks."]
}

test "a piece isn't traced once it's lifted, though the mouse moved on it" {
  tab = open_game()
  click_unsteadily(tab, "Lift the anchor")
  expect heading(tab) == "Red’s turn" and remarks(tab) == ["Safe waits: 15 of 16 hooks."]
  expect not tab.has_text(css(".trace"), "anchor")
}

test "a hook that the rival has snipped isn't traced" {
  tab = open_game(against: "Nipper")
  snip = "Snip the tandem from the delivery bike"
  tab.click("Lift the milk churn")
  wait_until_rival_acts_out(tab, snip)
  tab.hover(snip)
  wait(2s)
  expect heading(tab) != snip
  tab.hover(css("h1"))
  expect heading(tab) == "Your turn" and remarks(tab) == ["Safe waits: 13 of 15 hooks."]
}

const once_the_bedspring_is_lifted: List<Text> = [
  "Lifting the delivery bike would bring in £25.",
  "There’s no safe wait: every snip leaves a prize.",
]

test "a piece that the rival has lifted isn't traced" {
  tab = open_game(against: "Nipper")
  tab.click("Snip the bathtub from the tandem")
  wait_until_rival_acts_out(tab, "Lift the bedspring")
  tab.hover("Lift the bedspring")
  wait(3200ms)
  expect heading(tab) == "Your turn" and remarks(tab) == once_the_bedspring_is_lifted
}

test "a piece that was tapped while the rival lifted it isn't traced" {
  tab = open_on_phone()
  tab.tap("Snip the bathtub from the tandem")
  tab.tap("Snip it")
  wait_until_rival_acts_out(tab, "Lift the bedspring")
  tab.tap("Lift the bedspring")
  wait(3200ms)
  expect heading(tab) == "Your turn" and remarks(tab) == once_the_bedspring_is_lifted
}

test "a hook that went up with a load isn't traced, and the arrow keys carry on from its place" {
  tab = open_game()
  for key in ["down", "right", "right"] { tab.press(key) }
  expect tab.is_focused("Lift the milk churn")
  tab.press("enter")
  tab.press("left")
  expect tab.is_focused("Snip the anchor from the milk churn")
  wait(3200ms)
  expect heading(tab) == "Red’s turn" and remarks(tab) == ["Safe waits: 14 of 16 hooks."]
  tab.press("down")
  expect heading(tab) == "Snip the tandem from the handcart" and tab.is_focused(heading(tab))
}

test "a piece that's pointed at during a lift, and stays, is traced afterward" {
  tab = open_game()
  tab.click("Lift the anchor")
  wait(300ms)
  tab.hover("Lift the pram")
  wait(3s)
  expect heading(tab) == "Lift the pram" and tab.texts(css(".totals")) == ["£73 140 of 100 kg"]
  expect remarks(tab) == ["That’s 40 kg more than the crane can bear."]
}
