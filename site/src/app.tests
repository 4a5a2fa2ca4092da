// These play heap 1, whose top is like this. An arrow is a hook, and (…) is buried.
//
//   milk churn 15 kg £5  →  anchor 55 kg £12
//   oil drum 30 kg £2    →  (handcart 45 kg £8)  →  (tandem)
//   bedspring 35 kg £3   →  (tandem)
//   pram 20 kg £6        →  (bathtub)
//   and in a loop, (tandem 30 kg £35)  →  (bathtub 65 kg £7)  →  (delivery bike 25 kg £25)  →  (tandem)
import test_tabs { BrowserTab, TestColor, becomes_true, css, open_blank_tab, open_tab, wait }

with test_tabs

fn open_game(against: Str = "A friend") -> BrowserTab {
  tab = open_tab("/")
  tab.set_frame_rate(4)
  tab.click("New game")
  tab.click(against)
  tab.type("Heap number", "1")
  tab.click("Start")
  tab
}

fn play(tab: BrowserTab, move: Str) {
  tab.click(move)
  wait(3200ms)
}

fn scores(tab: BrowserTab) -> List<Text> { tab.texts(css(".score")) }
fn remarks(tab: BrowserTab) -> List<Text> { tab.texts(css(".remark")) }
fn log(tab: BrowserTab) -> List<Text> { tab.texts(css(".log li")) }

test "the picture has a blue sky over brown mud" {
  tab = open_game()
  wait(100ms)
  box = tab.bounding_box(css("#backdrop"))
  sky = tab.color_at(css("#backdrop"), box.width / 2.0, box.height * 0.1)
  mud = tab.color_at(css("#backdrop"), box.width * 0.4, box.height * 0.99)
  expect sky.b > sky.r and mud.r > mud.b
}

test "pointing at a piece traces its load, and pointing away stops" {
  tab = open_game()
  tab.hover("Lift the milk churn")
  expect tab.texts(css(".load li")) == ["milk churn 15 kg", "anchor 55 kg"]
  expect tab.texts(css(".totals")) == ["£17 70 of 100 kg"]
  expect remarks(tab)
    == ["Uncovers the handcart and the tandem.", "Red would have no prize to lift."]
  tab.hover(css("h1"))
  expect tab.texts(css(".trace h2")) == ["Blue’s turn"]
}

test "a lift takes the whole load, and passes the turn" {
  tab = open_game()
  play(tab, "Lift the milk churn")
  expect scores(tab) == ["Blue £17", "Red £0"]
  expect log(tab) == ["Blue lifted the milk churn and the anchor for £17."]
  expect tab.texts(css(".to-move")) == ["Red £0"]
  expect tab.count("Lift the anchor") == 0 and tab.count("Lift the pram") == 1
}

test "a loop is counted once, and a load that's too heavy is refused without costing the turn" {
  tab = open_game()
  play(tab, "Lift the bedspring")
  expect tab.texts(css(".totals")) == ["£70 155 of 100 kg"]
  expect remarks(tab) == ["That’s 55 kg more than the crane can bear."]
  expect tab.texts(css(".to-move")) == ["Blue £0"] and log(tab).is_empty()
}

test "a buried piece and one that isn't iron are refused" {
  tab = open_game()
  play(tab, "Lift the bicycle")
  expect remarks(tab) == ["It’s buried under the handcart and the oil drum."]
  play(tab, "Lift the tyre")
  expect remarks(tab)
    == ["It isn’t iron, so it only comes up on a hook. It hangs from the racing bike."]
  expect log(tab).is_empty()
}

test "a snip can free a prize for the other player, as the trace warns" {
  tab = open_game()
  tab.hover("Snip the bathtub from the tandem")
  expect remarks(tab) == ["Red could then lift the bedspring for £38."]
  play(tab, "Snip the bathtub from the tandem")
  play(tab, "Lift the bedspring")
  expect scores(tab) == ["Blue £0", "Red £38"]
  expect log(tab) == [
    "Red lifted the bedspring and the tandem for £38.",
    "Blue snipped the bathtub from the tandem.",
  ]
}

test "the score waits for the load to land, and no move can be made meanwhile" {
  tab = open_game()
  tab.click("Lift the anchor")
  tab.click("Lift the milk churn")
  wait(1s)
  expect scores(tab) == ["Blue £0", "Red £0"] and log(tab).is_empty()
  wait(2200ms)
  expect log(tab) == ["Blue lifted the anchor for £12."]
}

test "a move can be made while the crane is still straining at a refused one" {
  tab = open_game()
  tab.click("Lift the bedspring")
  wait(300ms)
  play(tab, "Lift the anchor")
  expect log(tab) == ["Blue lifted the anchor for £12."]
}

test "the first visit is a game against Nipper, who takes the prize that's left" {
  tab = open_tab("/")
  tab.set_frame_rate(4)
  tab.click("Snip the bathtub from the tandem")
  expect becomes_true(10s, () => log(tab).size == 2)
  expect log(tab)[0] == "Nipper lifted the bedspring and the tandem for £38."
  expect scores(tab) == ["You £0", "Nipper £38"]
}

test "the player can't move for the rival" {
  tab = open_game(against: "Mags")
  tab.click("Snip the old boot from the bicycle")
  expect becomes_true(2s, () => tab.texts(css(".to-move")) == ["Mags £0"])
  tab.click("Snip the bathtub from the tandem")
  wait(10s)
  expect log(tab).size == 2 and log(tab)[0].starts_with("Mags ")
  expect tab.count("Snip the bathtub from the tandem") == 1
}

test "a new game drops a move that was under way, whoever was making it" {
  set_time_limit(120s)
  tab = open_game(against: "Old Tom")
  tab.click("Lift the anchor")
  wait(each(1s, 3200ms, 4s, 4600ms))
  tab.click("New game")
  tab.type("Heap number", "42")
  tab.click("Start")
  wait(10s)
  expect tab.is_visible("Heap 42") and log(tab).is_empty()
  expect scores(tab) == ["You £0", "Old Tom £0"] and tab.texts(css(".trace h2")) == ["Your turn"]
}

test "a rival can have the first move" {
  tab = open_game(against: "Mags")
  tab.click("New game")
  tab.type("First move", "Mags")
  tab.click("Start")
  wait(10s)
  expect log(tab).size == 1 and log(tab)[0].starts_with("Mags ")
}

test "a game can't be started on a heap that doesn't exist, and Cancel keeps the old one" {
  tab = open_game()
  play(tab, "Lift the anchor")
  tab.click("New game")
  for number in ["", "0", "10000", "seven"] {
    tab.type("Heap number", number)
    expect tab.is_disabled("Start")
  }

  tab.click("Cancel")
  expect scores(tab) == ["Blue £12", "Red £0"]
}

// The color of the picture just inside the top of a ring, clear of its arrow.
fn ring_color(tab: BrowserTab, snip: Str) -> TestColor {
  (ring, canvas) = (tab.bounding_box(snip), tab.bounding_box(css("#scene")))
  (x, y) = (ring.x - canvas.x + ring.width * 0.5, ring.y - canvas.y + ring.height * 0.22)
  tab.color_at(css("#scene"), x, y)
}

fn is_green(color: TestColor) -> Bool { color.g > color.r + 50 }

// Cutting the loop under the tandem frees £38. No other snip leaves a prize within the limit.
test "the safe waits are counted, and marked when asked for" {
  tab = open_game()
  tab.hover(css("h1"))
  expect remarks(tab) == ["Safe waits: 16 of 17 hooks."]
  expect not is_green(ring_color(tab, "Snip the brass bell from the safe"))
  tab.click("Safe waits")
  wait(300ms)
  expect is_green(ring_color(tab, "Snip the brass bell from the safe"))
  expect not is_green(ring_color(tab, "Snip the bathtub from the tandem"))
}

test "a hint picks out a move, and waits for it to be confirmed" {
  tab = open_game()
  play(tab, "Snip the bathtub from the tandem")
  tab.click("Hint")
  expect becomes_true(2s, () => tab.is_visible("Lift it") or tab.is_visible("Snip it"))
  expect tab.texts(css(".trace h2")) == ["Lift the bedspring"] and log(tab).size == 1
  play(tab, "Lift it")
  expect scores(tab) == ["Blue £0", "Red £38"] and not tab.is_visible("Lift it")
}

test "a hint that's overtaken by a move is dropped" {
  tab = open_game()
  tab.click("Hint")
  play(tab, "Lift the anchor")
  expect tab.texts(css(".trace h2")) == ["Red’s turn"]
}

test "Undo takes back the player's move at any point in the rival's reply" {
  set_time_limit(120s)
  tab = open_game(against: "Mags")
  expect tab.is_disabled("Undo")
  tab.click("Lift the anchor")
  wait(each(1s, 3200ms, 4s, 4600ms, 10s))
  tab.click("Undo")
  wait(10s)
  expect log(tab).is_empty() and scores(tab) == ["You £0", "Mags £0"]
  expect tab.texts(css(".trace h2")) == ["Your turn"] and tab.count("Lift the anchor") == 1
}

const win_against_nipper: List<Text> = [
  "Lift the milk churn",
  "Snip the bathtub from the tandem",
  "Lift the handcart",
  "Snip the bathtub from the trolley",
  "Lift the delivery bike",
  "Lift the trolley",
  "Lift the bicycle",
  "Snip the tyre from the racing bike",
  "Snip the brass bell from the penny-farthing",
  "Lift the tandem",
  "Lift the penny-farthing",
  "Lift the safe",
]

fn finished_game() -> BrowserTab {
  tab = open_game(against: "Nipper")
  tab.set_reduced_motion(true)
  for move in win_against_nipper { play(tab, move) }
  tab
}

test "a whole game ends with both hauls listed, and an offer of a stronger rival" {
  set_time_limit(120s)
  tab = finished_game()
  expect tab.texts(css(".ending h2")) == ["You win by £114"]
  expect tab.texts(css(".haul h3")) == ["You £202", "Nipper £88"]
  expect tab.texts(css(".haul.right li"))
    == ["silver cup £40", "racing bike £30", "bathtub £7", "pram £6", "bedspring £3", "oil drum £2"]
  expect tab.count(css(".haul.left li")) == 10 and log(tab).size == 23
  tab.click("Take on Mags")
  expect tab.is_visible("Heap 2") and scores(tab) == ["You £0", "Mags £0"]
}

test "a finished game can be undone, or replayed with the other side first" {
  set_time_limit(120s)
  tab = finished_game()
  tab.click("Undo")
  expect tab.count(css(".ending")) == 0 and scores(tab) == ["You £152", "Nipper £88"]
  play(tab, "Lift the safe")
  play(tab, "Replay, Nipper first")
  expect tab.is_visible("Heap 1") and log(tab).size == 1 and log(tab)[0].starts_with("Nipper ")
}

test "a reload keeps the game, even in the middle of a lift, and Undo still works" {
  tab = open_game()
  play(tab, "Snip the bathtub from the tandem")
  tab.click("Lift the bedspring")
  tab.reload()
  expect scores(tab) == ["Blue £0", "Red £38"] and log(tab).size == 2
  tab.click("Undo")
  tab.reload()
  expect log(tab) == ["Blue snipped the bathtub from the tandem."]
}

test "a rival who was about to move still does so after a reload" {
  tab = open_game(against: "Mags")
  tab.click("Lift the anchor")
  tab.reload()
  tab.set_frame_rate(4)
  wait(6s)
  expect log(tab).size == 2
}

test "a saved game stops short of a move that's against the rules, and nonsense is ignored" {
  tab = open_game()
  play(tab, "Lift the anchor")
  play(tab, "Lift the milk churn")
  saved = tab.stored(:local, "bout") else panic("nothing was saved")
  tab.store(:local, "bout", saved.replace("18", each("1", "99", "-1")))
  tab.reload()
  expect log(tab) == ["Blue lifted the anchor for £12."]
  tab.store(:local, "bout", "nonsense")
  tab.reload()
  expect scores(tab) == ["You £0", "Nipper £0"]
}

test "two tabs play on separately, and a reload brings back the one that moved last" {
  first = open_game()
  second = open_tab("/")
  second.set_frame_rate(4)
  play(first, "Lift the anchor")
  play(second, "Lift the milk churn")
  expect scores(first) == ["Blue £12", "Red £0"] and scores(second) == ["Blue £17", "Red £0"]
  first.reload()
  expect scores(first) == ["Blue £17", "Red £0"]
}

fn open_on_phone() -> BrowserTab {
  tab = open_blank_tab()
  tab.add_touch_screen()
  tab.resize(390, 800, pixel_ratio: 2.0)
  tab.set_frame_rate(4)
  tab.visit("/")
  tab
}

test "on a phone, one tap only traces, and a second on the same thing makes the move" {
  tab = open_on_phone()
  tab.tap("Snip the bathtub from the tandem")
  tab.tap("Lift the anchor")
  wait(1s)
  expect tab.texts(css(".trace h2")) == ["Lift the anchor"] and tab.is_disabled("Undo")
  tab.tap("Lift the anchor")
  wait(3200ms)
  expect log(tab) == ["You lifted the anchor for £12."]
}

test "a tapped move can be confirmed by its button, unless the crane would refuse it" {
  tab = open_on_phone()
  tab.tap("Lift the bedspring")
  expect not tab.is_visible("Lift it")
  tab.tap("Lift the anchor")
  tab.tap("Lift it")
  wait(3200ms)
  expect scores(tab)[0] == "You £12"
}

test "the whole heap fits a phone" {
  tab = open_on_phone()
  expect not tab.overflows_horizontally(css("html"))
  expect tab.bounding_boxes(css(".target")).all(box => box.x >= 0.0 and box.x + box.width <= 390.0)
}
