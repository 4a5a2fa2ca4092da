import ./rules/samples { game_of, heap_of, snip }
import ./rules/scrap { Kind }

const against_mags = Setup { heap_number: 1, rival: :mags, starter: :left }
const two_people = Setup { heap_number: 1, rival: none, starter: :left }

test "each refusal gives its reason" {
  heap = heap_of(
    [(:cup, 0), (:bell, 2), (:safe, 4), (:pram, 3), (:anchor, 5), (:bathtub, 8)],
    hooks: [(2, 0), (3, 0), (5, 4)],
  )
  expect refusal(heap, 0)
    == "It isn’t iron, so it only comes up on a hook. It hangs from the safe and the pram."
  expect refusal(heap, 1) == "It isn’t iron and hangs from nothing, so it stays in the mud."
  expect refusal(heap, 2) == "It’s buried under the pram and the anchor."
  expect refusal(heap, 3) is none
  expect refusal(heap, 5) == "That’s 20 kg more than the crane can bear."
}

test "a forecast warns of the prize that a move would leave" {
  game = game_of([(:racer, 0), (:pram, 0), (:cup, 6), (:tyre, 8)], hooks: [(0, 2), (2, 3)])
  expect forecast(against_mags, game, :lift(1)) == [
    Remark { text: "Uncovers the racing bike." },
    Remark { text: "Mags could then lift the racing bike for £60.", tone: :risky },
  ]
  expect forecast(two_people, game, snip(2, 3)) == [
    Remark { text: "Leaves the tyre in the mud for good." },
    Remark { text: "A safe wait. Red would have no prize to lift.", tone: :good },
  ]
  expect forecast(two_people, game.after(:lift(1)), :lift(0)) == [Remark { text: "Ends the game." }]
}

test "a report names the player, the whole load and its value" {
  game = game_of([(:pram, 0), (:cone, 2), (:tyre, 4)], hooks: [(0, 1), (1, 2)])
  expect report(against_mags, Turn { before: game, move: :lift(0) })
    == "You lifted the pram, the traffic cone and the tyre for −£9."
  expect report(against_mags, Turn { before: Game { ..game, turn: :right }, move: snip(1, 2) })
    == "Mags snipped the tyre from the traffic cone."
}

test "the outcome gives the winner and the margin" {
  game = game_of([(:safe, 0), (:pram, 2)])
  expect outcome(against_mags, game.after(:lift(0)).after(:lift(1))) == "You win by £44"
  expect outcome(against_mags, game.after(:lift(1)).after(:lift(0))) == "Mags wins by £44"
  expect outcome(two_people, game.after(:lift(0)).after(:lift(1))) == "Blue wins by £44"
  expect outcome(two_people, game_of([])) == "It’s a draw"
}

test "a survey tells of any prize on offer, and counts the safe waits" {
  pieces = [(Kind.cup, 0), (Kind.pram, 2), (Kind.racer, 4), (Kind.anchor, 4)]
  expect survey(game_of(pieces, hooks: [(1, 0), (2, 3)])).map(remark => remark.text)
    == ["Lifting the pram would bring in £46.", "Safe waits: 1 of 2 hooks."]
  expect survey(game_of(pieces[..3], hooks: [(1, 0)]))[1].text
    == "There’s no safe wait: every snip leaves a prize."
  expect survey(game_of(pieces)).map(remark => remark.text)
    == ["No hooks are left, so you have to lift."]
}

test "treasure isn't called lost while another hook still holds it" {
  game = game_of([(:cup, 0), (:pram, 2), (:anchor, 4)], hooks: [(1, 0), (2, 0)])
  expect forecast(two_people, game, snip(1, 0)).map(remark => remark.text)
    == ["Lightens the pram’s load from 25 to 20 kg.", "Red could then lift the anchor for £52."]
}
