// Pointing at a move traces it, for as long as its piece or hook is in the canal.
import random { Rng }
import test_tabs { BrowserTab, becomes_true, css, wait }
import ./hands { Hand }
import ./picture/targets { targets }
import ./playing { heading, log, open_game, open_on_phone, outlasts_a_lift, remarks }
import ./rules/bout { Bout, Setup }
import ./rules/dealing { last_heap }
import ./rules/game { Game, Move }
import ./rules/rival { Rival }
import ./rules/samples { choose }
import ./words

with test_tabs

test "pointing at a piece traces its load, and pointing away stops" {
  tab = open_game()
  tab.hover("Lift the milk churn")
  expect tab.texts(css(".load li")) == ["milk churn 15 kg", "anchor 55 kg"]
  expect tab.texts(css(".totals")) == ["£17 70 of 100 kg"]
  (gauge, filled) = (tab.bounding_box(css(".gauge")), tab.bounding_box(css(".gauge span")))
  expect (filled.width / gauge.width).is_near(0.7, 0.01)
  expect remarks(tab)
    == ["Uncovers the handcart and the tandem.", "Red would have no prize to lift."]
  tab.hover(css("h1"))
  expect heading(tab) == "Blue’s turn"
}

// Clicks a move, and moves the mouse by one pixel while it's acted out.
fn click_unsteadily(tab: BrowserTab, move: Str) {
  box = tab.bounding_box(move)
  tab.click(move)
  wait(300ms)
  tab.point_at(move, box.width / 2.0 + 1.0, box.height / 2.0)
  wait(3s)
}

// The rival traces its move for 900 ms before it makes it.
fn wait_until_rival_acts_out(tab: BrowserTab, move: Str) {
  expect becomes_true(10s, () => heading(tab) == move)
  wait(1100ms)
  expect heading(tab) == move
}

test "a hook isn't traced once it's snipped, though the mouse moved on its ring" {
  tab = open_game()
  click_unsteadily(tab, "Snip the anchor from the milk churn")
  expect heading(tab) != "Snip the anchor from the milk churn"
  tab.hover(css("h1"))
  expect heading(tab) == "Red’s turn" and remarks(tab) == ["Safe waits: 15 of 16 hooks."]
}

test "a piece isn't traced once it's lifted, though the mouse moved on it" {
  tab = open_game()
  click_unsteadily(tab, "Lift the anchor")
  expect heading(tab) == "Red’s turn" and remarks(tab) == ["Safe waits: 15 of 16 hooks."]
  expect not tab.has_text(css(".trace"), "anchor")
}

test "a hook that the rival has snipped isn't traced" {
  tab = open_game(against: "Nipper")
  snip = "Snip the tandem from the delivery bike"
  tab.click("Lift the milk churn")
  wait_until_rival_acts_out(tab, snip)
  tab.hover(snip)
  wait(2s)
  expect heading(tab) != snip
  tab.hover(css("h1"))
  expect heading(tab) == "Your turn" and remarks(tab) == ["Safe waits: 13 of 15 hooks."]
}

const once_the_bedspring_is_lifted: List<Text> = [
  "Lifting the delivery bike would bring in £25.",
  "There’s no safe wait: every snip leaves a prize.",
]

test "a piece that the rival has lifted isn't traced" {
  tab = open_game(against: "Nipper")
  tab.click("Snip the bathtub from the tandem")
  wait_until_rival_acts_out(tab, "Lift the bedspring")
  tab.hover("Lift the bedspring")
  wait(outlasts_a_lift)
  expect heading(tab) == "Your turn" and remarks(tab) == once_the_bedspring_is_lifted
}

test "a piece that was tapped while the rival lifted it isn't traced" {
  tab = open_on_phone()
  tab.tap("Snip the bathtub from the tandem")
  tab.tap("Snip it")
  wait_until_rival_acts_out(tab, "Lift the bedspring")
  tab.tap("Lift the bedspring")
  wait(outlasts_a_lift)
  expect heading(tab) == "Your turn" and remarks(tab) == once_the_bedspring_is_lifted
}

test "a hook that went up with a load isn't traced, and the arrow keys carry on from its place" {
  tab = open_game()
  for key in ["down", "right", "right"] { tab.press(key) }
  expect tab.is_focused("Lift the milk churn")
  tab.press("enter")
  tab.press("left")
  expect tab.is_focused("Snip the anchor from the milk churn")
  wait(outlasts_a_lift)
  expect heading(tab) == "Red’s turn" and remarks(tab) == ["Safe waits: 14 of 16 hooks."]
  tab.press("down")
  expect heading(tab) == "Snip the tandem from the handcart" and tab.is_focused(heading(tab))
}

test "a piece that's pointed at during a lift, and stays, is traced afterward" {
  tab = open_game()
  tab.click("Lift the anchor")
  wait(300ms)
  tab.hover("Lift the pram")
  wait(3s)
  expect heading(tab) == "Lift the pram" and tab.texts(css(".totals")) == ["£73 140 of 100 kg"]
  expect remarks(tab) == ["That’s 40 kg more than the crane can bear."]
}

test "a piece that's pointed at during the player's lift is still traced after the rival's reply" {
  tab = open_game(against: "Nipper")
  tab.click("Lift the anchor")
  wait(300ms)
  tab.hover("Lift the pram")
  expect becomes_true(10s, () => log(tab).size == 2)
  expect heading(tab) == "Lift the pram" and tab.texts(css(".totals")) == ["£73 140 of 100 kg"]
  expect tab.texts(css(".eyebrow")) == ["Your turn"]
}

test "a ring that's tapped twice before the player's turn is traced when that begins" {
  tab = open_on_phone()
  tab.tap("Lift the anchor")
  tab.tap("Lift it")
  wait(1s)
  for _ in 0..2 { tab.tap("Snip the tyre from the racing bike") }
  expect becomes_true(10s, () => log(tab).size == 2)
  expect heading(tab) == "Snip the tyre from the racing bike"
}

fn in_picture(game: Game) -> List<Move> { targets(game.heap).map(target => target.move) }

// Picks from the first list half of the time, however short it is.
fn draw(edit rng: Rng, favored: [Move], all: [Move]) -> Move {
  rng.choice(if rng.chance(0.5) and not favored.is_empty() { favored } else { all })
    else panic("there's nothing to pick")
}

test "a turn begins with a trace of what's pointed at, just if that's still in the canal" {
  set_time_limit(120s)
  (hand, seed) = each((Hand.mouse, 0), (Hand.enter, 1), (Hand.finger, 2))
  rival = each(none, some(Rival.nipper))
  var rng = random.stream(seed, if rival is none { 0 } else { 1 })
  setup = Setup { heap_number: 1 + rng.below(last_heap), rival, starter: :left }
  var bout = Bout(setup)
  tab = open_game(
    against: rival?.label else "A friend",
    heap: setup.heap_number,
    has_touch: hand == :finger,
  )
  tab.set_reduced_motion(true)
  for round in 0..9 {
    move = draw(edit rng, bout.game.lifts(), bout.game.moves())
    hand.make(tab, words.order(bout.game.heap, move))
    var shown = copy bout.game
    expect bout.play(move)

    // The hand points during the player's own move, as the rival traces its reply, or during that.
    if rival is some(opponent) and choose(bout.game, opponent) is some(reply) {
      order = words.order(bout.game.heap, reply)
      if round % 3 > 0 { shown = bout.game }
      if round % 3 == 1 { expect becomes_true(10s, () => heading(tab) == order) }
      if round % 3 == 2 { wait_until_rival_acts_out(tab, order) }
      expect bout.play(reply)
    }

    if bout.game.is_over() { break }
    staying = in_picture(bout.game)
    pointed = draw(edit rng, in_picture(shown).filter(it => not staying.has(it)), staying)
    label = words.order(shown.heap, pointed)
    for _ in 0..=round % 2 { hand.point(tab, label) }
    expect becomes_true(10s, () => log(tab).size == bout.turns.size)
    wait(100ms)
    (title, expected) = if staying.has(pointed) and hand.rests_on(tab, label) {
      (label, words.forecast(rival, bout.game, pointed))
    } else {
      (words.whose_turn(rival, bout.game.turn), words.survey(bout.game))
    }

    expect heading(tab) == title and remarks(tab) == expected.map(remark => remark.text)
  }
}
