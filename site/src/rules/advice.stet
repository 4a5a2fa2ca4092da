// Looks one move ahead, to see what a lift or a snip would leave for the other player.
import ./game { Game, Move }
import ./heap { Heap, fewer_hooks_weigh_less }
import ./scrap { prize_value }
import ./tangle { Hook, has_no_repeats }

// The most valuable lift that the player to move can make.
fn best_lift(game: Game) -> Move? {
  claim every id: Int {
    if game.allows(:lift(id)) {
      result is some(best) and game.gain(best) >= game.gain(:lift(id))
    }
  }

  claim if result is some(best) { best is :lift(_) and game.allows(best) }

  game.lifts().max_by(lift => game.gain(lift))
}

// The piece to lift for a prize, and what its whole load is worth.
pub data Prize { id: Int, value: Int }

// The most valuable prize that the player to move can lift. The words and the amber glow both come
// from this, so they agree even when two prizes are worth the same.
pub fn best_prize(game: Game) -> Prize? {
  claim every id: Int {
    if game.allows(:lift(id)) and game.gain(:lift(id)) >= prize_value {
      result is some(prize) and prize.value >= game.gain(:lift(id))
    }
  }

  claim if result is some(prize) {
    game.allows(:lift(prize.id)) and prize.value == game.gain(:lift(prize.id)) >= prize_value
  }

  some(:lift(id)) = best_lift(game) else return none
  value = game.gain(:lift(id))
  if value >= prize_value { Prize { id, value } } else { none }
}

pub fn offers_a_prize(game: Game) -> Bool {
  claim result == any id: Int {
    game.allows(:lift(id)) and game.gain(:lift(id)) >= prize_value
  }

  best_prize(game) is not none
}

// The snips that pass the turn and leave the other player no prize.
pub fn safe_waits(game: Game) -> List<Move> {
  claim every move: Move {
    result.has(move)
      == (move is :snip(_) and game.allows(move) and not offers_a_prize(game.after(move)))
  }

  game.snips().filter(snip => not offers_a_prize(game.after(snip)))
}

// The pieces that are buried now, and would be exposed after the move.
pub fn uncovered_by(game: Game, move: Move) -> List<Int> {
  claim every id: Int {
    result.has(id) == (game.after(move).heap.is_exposed(id) and not game.heap.is_exposed(id))
  }

  claim has_no_repeats(result)

  // Only a lift uncovers anything, and then just what had nothing but the load over it.
  claim if move is :snip(_) or not game.allows(move) { result.is_empty() }
  claim if move is :lift(lifted) and game.allows(move) {
    load = game.heap.load(lifted)
    every id: Int {
      over = game.heap.lying_over(id)
      result.has(id) == (not load.has(id) and not over.is_empty() and over.all(it => load.has(it)))
    }
  }

  next = game.after(move)
  game.heap.ids().filter(id => next.heap.is_exposed(id) and not game.heap.is_exposed(id))
}

// A piece's load weighs `was` before a snip, and `now` after it.
pub data Lightening { id: Int, was: Int, now: Int }

spec fn Lightening.is_between(self, before: Heap, after: Heap) -> Bool {
  before.can_grip(@id)
    and @was == before.weight(before.load(@id))
    and @now == after.weight(after.load(@id))
    and @now != @was
}

// How a snip would change the loads of the pieces that the magnet can get hold of.
pub fn lightened_by(game: Game, hook: Hook) -> List<Lightening> {
  claim every change: Lightening {
    result.has(change) == change.is_between(game.heap, game.after(:snip(hook)).heap)
  }

  // A snip never makes a load heavier.
  claim every change in result { change.now < change.was }

  (before, after) = (game.heap, game.after(:snip(hook)).heap)
  var found = List<Lightening>()
  for id in 0..before.pieces.size {
    invariant every change: Lightening {
      found.has(change) == (change.id < id and change.is_between(before, after))
    }

    if not before.can_grip(id) { continue }
    (was, now) = (before.weight(before.load(id)), after.weight(after.load(id)))
    proof fewer_hooks_weigh_less(before, after, id)
    if now != was { found.push(Lightening { id, was, now }) }
  }

  found
}
