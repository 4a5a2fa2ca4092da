import ./rules/dealing { HeapNumber, deal }
import ./rules/ration { Rations }
import ./rules/samples { Jumble, game_of, positions, rationed, snip, with_snips }
import ./rules/scrap { Kind }

const against_mags: Rival? = :mags
const two_people: Rival? = none

test "each refusal of a lift gives its reason" {
  game = game_of(
    [(:cup, 0), (:bell, 2), (:safe, 4), (:pram, 3), (:anchor, 5), (:bathtub, 8)],
    hooks: [(2, 0), (3, 0), (5, 4)],
  )
  expect refusal(game, :lift(0))
    == "It isn’t iron, so it only comes up on a hook. It hangs from the safe and the pram."
  expect refusal(game, :lift(1)) == "It isn’t iron and hangs from nothing, so it stays in the mud."
  expect refusal(game, :lift(2)) == "It’s buried under the pram and the anchor."
  expect refusal(game, :lift(3)) is none
  expect refusal(game, :lift(5)) == "That’s 20 kg more than the crane can bear."
  expect refusal(Game { ..game, limit: 80 }, :lift(5))
    == "That’s 40 kg more than the crane can bear."
  expect refusal(Game { ..game, limit: 120 }, :lift(5)) is none
}

test "a snip is refused to a player who has none left and could lift" {
  game = game_of([(:cup, 0), (:pram, 2)], hooks: [(1, 0)])
  expect refusal(with_snips(game, 0, 1), snip(1, 0))
    == "You can’t snip: you have none left, and there’s a lift to make."
  expect refusal(with_snips(game, 1, 0), snip(1, 0)) is none
}

test "a forecast warns of the prize that a move would leave" {
  game = game_of([(:racer, 0), (:pram, 0), (:cup, 6), (:tyre, 8)], hooks: [(0, 2), (2, 3)])
  expect forecast(against_mags, game, :lift(1)) == [
    Remark { text: "Uncovers the racing bike." },
    Remark { text: "Mags could then lift the racing bike for £60.", tone: :risky },
  ]
  expect forecast(two_people, game, snip(2, 3)) == [
    Remark { text: "Leaves the tyre in the mud for good." },
    Remark { text: "A safe wait. Red would have no prize to lift.", tone: :good },
  ]
  expect forecast(two_people, game.after(:lift(1)), :lift(0)) == [Remark { text: "Ends the game." }]
}

test "a report names the player, the whole load and its value" {
  game = game_of([(:pram, 0), (:cone, 2), (:tyre, 4)], hooks: [(0, 1), (1, 2)])
  expect report(against_mags, Turn { before: game, move: :lift(0) })
    == "You lifted the pram, the traffic cone and the tyre for −£9."
  expect report(against_mags, Turn { before: Game { ..game, turn: :right }, move: snip(1, 2) })
    == "Mags snipped the tyre from the traffic cone."
}

test "the outcome gives the winner and the margin" {
  game = game_of([(:safe, 0), (:pram, 2)])
  expect outcome(against_mags, game.after(:lift(0)).after(:lift(1))) == "You win by £44"
  expect outcome(against_mags, game.after(:lift(1)).after(:lift(0))) == "Mags wins by £44"
  expect outcome(two_people, game.after(:lift(0)).after(:lift(1))) == "Blue wins by £44"
  expect outcome(two_people, game_of([])) == "It’s a draw"
}

test "a survey tells of any prize on offer, and counts the safe waits" {
  pieces = [(Kind.cup, 0), (Kind.pram, 2), (Kind.racer, 4), (Kind.anchor, 4)]
  expect survey(game_of(pieces, hooks: [(1, 0), (2, 3)])).map(remark => remark.text)
    == ["Lifting the pram would bring in £46.", "Safe waits: 1 of 2 hooks."]
  expect survey(game_of(pieces[..3], hooks: [(1, 0)]))[1].text
    == "There’s no safe wait: every snip leaves a prize."
  expect survey(game_of(pieces)).map(remark => remark.text)
    == ["No hooks are left, so you have to lift."]
}

test "a survey tells a player who's out of snips to lift, with or without hooks, and names any prize" {
  game = game_of([(:cup, 0), (:pram, 2), (:churn, 4)], hooks: [(1, 0)])
  expect survey(with_snips(game, 0, 1)).map(remark => remark.text)
    == ["Lifting the pram would bring in £46.", "You’re out of snips, so you have to lift."]
  expect survey(with_snips(game, 1, 0).after(snip(1, 0))).map(remark => remark.text)
    == ["You’re out of snips, so you have to lift."]
  expect survey(with_snips(game, 1, 0)) == survey(game)
}

test "treasure isn't called lost while another hook still holds it" {
  game = game_of([(:cup, 0), (:pram, 2), (:anchor, 4)], hooks: [(1, 0), (2, 0)])
  expect forecast(two_people, game, snip(1, 0)).map(remark => remark.text)
    == ["Lightens the pram’s load from 25 to 20 kg.", "Red could then lift the anchor for £52."]
}

fn names(heap: Heap, ids: [Int]) -> Text {
  var text = ""
  for at, id in ids {
    if at > 0 {
      text.add(if at == ids.size - 1 { " and " } else { ", " })
    }

    text.add("the {heap.pieces[id].kind.label}")
  }

  text
}

// What a forecast should say. This makes the move and each lift that could follow, and looks.
fn hindsight(game: Game, move: Move) -> List<Text> {
  var next = copy game, lines = List<Text>()
  expect next.play(move)
  (was, now) = (game.heap, next.heap)
  uncovered = was.ids().filter(id => now.is_exposed(id) and not was.is_exposed(id))
  if not uncovered.is_empty() { lines.push("Uncovers {names(was, uncovered)}.") }
  if move is :snip(hook) {
    for id in was.ids().filter(id => was.can_grip(id) and was.load(id).size != now.load(id).size) {
      (from, to) = (was.weight(was.load(id)), now.weight(now.load(id)))
      lines.push("Lightens {names(was, [id])}’s load from {from} to {to} kg.")
    }

    if not now.pieces[hook.to].kind.is_iron and was.hooks.count(it => it.to == hook.to) == 1 {
      lines.push("Leaves {names(was, [hook.to])} in the mud for good.")
    }
  }

  other = if game.turn == :left { "Red" } else { "Blue" }
  if game.stock(game.turn) is some(had) and next.stock(game.turn) is some(has) {
    leaving = "leaving {has.snips} of {has.ration}."
    if has.snips < had.snips { lines.push("Spends a snip, {leaving}") }
    if has.snips > had.snips { lines.push("Wins a snip back, {leaving}") }
    if has.snips == had.snips and move is :snip(_) {
      lines.push("This snip is free, as there are none left and nothing can be lifted.")
    }
  }

  if next.stock(next.turn)?.snips == 0 and not next.lifts().is_empty() {
    lines.push("{other} would be out of snips, and would have to lift.")
  }

  opening = if move is :snip(_) { "A safe wait. " } else { "" }
  var ending = "{opening}{other} would have no prize to lift.", best = 19
  for id in now.ids() {
    var last = copy next
    if not last.play(:lift(id)) { continue }
    earned = last.heap.haul(next.turn) - now.haul(next.turn)
    if earned > best {
      ending = "{other} could then lift {names(was, [id])} for £{earned}."
      best = earned
    }
  }

  lines + [if next.is_over() { "Ends the game." } else { ending }]
}

fn expect_true_forecasts(opening: Game, picks: [u8]) {
  for game in positions(opening, picks, :any_move) {
    for move in game.moves() {
      expect forecast(two_people, game, move).map(remark => remark.text) == hindsight(game, move)
    }
  }
}

test "a forecast is what making the move shows, all through a game" (
  number: HeapNumber,
  limit: Limit,
  rations: Rations?,
  picks: [u8; 37],
) {
  expect_true_forecasts(rationed(Game { heap: deal(number), turn: :left, limit }, rations), picks)
}

test "a forecast is what making the move shows, on odd heaps" (
  jumble: Jumble,
  rations: Rations?,
  picks: [u8; 14],
) {
  expect_true_forecasts(rationed(jumble.game(), rations), picks)
}
