import codec
import sha256
import ./dealing { deal }
import ./heap { Side }
import ./ration { Rations, usual_rations }
import ./samples { Jumble, choose, game_of, rationed, snip, with_snips }
import ./scrap { Kind }

test "every rival takes less rather than uncover a prize" (rival: Rival) {
  game = game_of([(:safe, 0), (:anchor, 0), (:oil_drum, 4)])
  expect choose(game, rival) == Move.lift(2)
}

test "every rival waits with the snip that doesn't free the safe" (rival: Rival) {
  game = game_of([(:safe, 0), (:cone, 2), (:tyre, 4), (:anchor, 2)], hooks: [(0, 3), (1, 2)])
  expect choose(game, rival) == snip(1, 2)
}

test "every rival takes a prize that's there for the taking" (rival: Rival) {
  game = game_of([(:cup, 0), (:pram, 2), (:racer, 4)], hooks: [(1, 0)])
  expect choose(game, rival) == Move.lift(1)
}

test "every rival goes by the game's own crane" (rival: Rival) {
  pieces = [(Kind.bell, 0), (Kind.safe, 2), (Kind.churn, 4)]
  expect choose(game_of(pieces, hooks: [(1, 0)], limit: 110), rival) == Move.lift(1)
  expect choose(game_of(pieces, hooks: [(1, 0)], limit: 100), rival) == Move.lift(2)
}

test "a rival who's out of snips lifts, though it uncovers a prize" (rival: Rival) {
  game = game_of([(:safe, 0), (:oil_drum, 0), (:cone, 4), (:tyre, 6)], hooks: [(2, 3)])
  expect choose(with_snips(game, 1, 1), rival) == snip(2, 3)
  expect choose(with_snips(game, 0, 1), rival) == Move.lift(1)
}

test "a rival with no snips and no lift takes the free snip that gives least away" (rival: Rival) {
  game = game_of([(:safe, 0), (:bathtub, 2)], hooks: [(0, 1), (1, 0)])
  expect choose(with_snips(game, 0, 0), rival) == snip(1, 0)
}

// Whoever has to lift the bathtub and its tyre loses £3. Nipper looks no further than that reply.
test "a rival doesn't count on a wait by a player who has no snips" {
  game = game_of([(:tyre, 0), (:bathtub, 2), (:boot, 6), (:cone, 8)], hooks: [(1, 0), (2, 3)])
  expect lead_after(with_snips(game, 2, 1), snip(2, 3), Rival.nipper.sight, -99, 99) == 0
  expect lead_after(with_snips(game, 2, 0), snip(2, 3), Rival.nipper.sight, -99, 99) == 3
}

test "a rival has no move once the game is over" (rival: Rival) {
  expect choose(game_of([(:cup, 0), (:bell, 2)], hooks: [(0, 1)]), rival) is none
}

// This tries every line, with none of the search's shortcuts.
fn plain_lead(game: Game, move: Move, turn: Int, sight: Sight) -> Int {
  next = game.after(move)
  if next.is_over() or turn == sight.moves + sight.lifts { return game.gain(move) }
  replies = if turn < sight.moves { next.moves() } else { next.lifts() }
  var leads = replies.map(reply => plain_lead(next, reply, turn + 1, sight))
  if turn >= sight.moves and not next.snips().is_empty() { leads.push(0) }
  game.gain(move) - (leads.max() else panic("a player is stuck"))
}

fn expect_best_choice(game: Game, rival: Rival) {
  chosen = choose(game, rival) else return
  leads = game.moves().map(move => plain_lead(game, move, 1, rival.sight))
  expect plain_lead(game, chosen, 1, rival.sight) == leads.max()
}

test "on odd heaps, a rival's move is as good as any that a plain search finds" (
  jumble: Jumble,
  rations: Rations?,
  rival: Rival,
) {
  expect_best_choice(rationed(jumble.game(), rations), rival)
}

fn expect_best_choices_to_the_end(take game: Game) {
  while choose(game, :nipper) is some(move) {
    expect_best_choice(game, :nipper)
    expect_best_choice(game, :mags)
    expect game.play(move)
  }
}

test "through whole games, a rival's move is as good as any that a plain search finds" {
  rations = each(none, some(usual_rations), some(Rations { left: 0, right: 1 }))
  plain = Game { heap: deal(each(1..=4)), turn: :left, limit: 100 }
  expect_best_choices_to_the_end(rationed(plain, rations))
}

test "with the smallest crane and the largest, a rival's move is as good as a plain search's" {
  set_time_limit(120s)
  plain = Game { heap: deal(each(2, 74)), turn: :left, limit: each(80, 150) }
  expect_best_choices_to_the_end(rationed(plain, each(none, some(usual_rations))))
}

// The first rival's total lead over some heaps, each of which is played from both sides.
fn lead_over(first: Rival, second: Rival, heaps: Int, rations: Rations? = none) -> Int {
  var lead = 0
  for number in 1..=heaps {
    for starter in Side.all {
      var game = rationed(Game { heap: deal(number), turn: starter, limit: 100 }, rations)
      while choose(game, if game.turn == :left { first } else { second }) is some(move) {
        expect game.play(move)
      }

      lead += game.heap.haul(:left) - game.heap.haul(:right)
    }
  }

  lead
}

test "with unlimited snips, each rival beats the next weaker one" {
  set_time_limit(120s)
  expect lead_over(:mags, :nipper, 10) > 0
  expect lead_over(:keeper, :mags, 4) > 0
}

test "with two snips each, each rival beats the next weaker one" {
  set_time_limit(120s)
  expect lead_over(:mags, :nipper, 50, rations: usual_rations) > 0
  expect lead_over(:keeper, :mags, 15, rations: usual_rations) > 0
}

// Every move that a rival makes against itself on the first few heaps, with unlimited snips.
fn fingerprint(rival: Rival, heaps: Int) -> Text {
  var hash = sha256.Sha256()
  for number in 1..=heaps {
    var game = Game { heap: deal(number), turn: :left, limit: 100 }
    while choose(game, rival) is some(move) {
      hash.add(match move {
        :lift(id) => "{id} "
        :snip(hook) => "{hook.from}>{hook.to} "
      })

      expect game.play(move)
    }
  }

  codec.hex(hash.digest()[..8])
}

// These were recorded before there were rations. If this fails, mend the rivals and not the record.
test "with unlimited snips, the rivals make the moves that they always have" {
  set_time_limit(120s)
  expect fingerprint(:nipper, 100) == "a34c601d91b52b23"
  expect fingerprint(:mags, 40) == "18c7d21844c7cbb8"
  expect fingerprint(:keeper, 6) == "293b569fc3e3e25e"
}
