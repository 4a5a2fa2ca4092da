// The opponents. Each plays out every move that it could make, to see what that would expose.
import ./game { Game, Move }

// How far a player looks: at every move for some turns, and then only at lifts for some more.
pub data Sight { moves: Int, lifts: Int }

pub table Rival | label: Str | sight: Sight {
  nipper        | "Nipper"   | Sight { moves: 1, lifts: 1 }
  mags          | "Mags"     | Sight { moves: 2, lifts: 2 }
  keeper        | "Old Tom"  | Sight { moves: 4, lifts: 4 }
}

pub spec fn Rival.is_strongest(self) -> Bool {
  every other: Rival { other == self or @sees_beyond(other) }
}

spec fn Rival.sees_beyond(self, other: Rival) -> Bool {
  @sight.moves > other.sight.moves and @sight.lifts >= other.sight.lifts
}

// Every rival looks at least at each move that it has, and at each lift that this would leave.
claim every rival: Rival { rival.sight.moves >= 1 and rival.sight.lifts >= 1 }

pub fn Rival.next_stronger(self) -> Rival? {
  claim if result is some(next) { next.sees_beyond(self) } else { @is_strongest() }

  Rival.all.get(Int(self) + 1)
}

// No difference between two hauls comes near this.
const beyond_any_lead = 1_000_000

// Whether a move is sure to gain its player at least `lead` more than the other, as far as can be
// seen. This looks at every line of play.
spec fn secures(game: Game, move: Move, sight: Sight, lead: Int) -> Bool {
  require sight.moves + sight.lifts > 0
  decreases (sight.moves + sight.lifts, 0)

  not can_count_on(game.after(move), sight.one_turn_on(), game.gain(move) - lead + 1)
}

spec fn can_count_on(game: Game, sight: Sight, lead: Int) -> Bool {
  require sight.moves + sight.lifts >= 0
  decreases (sight.moves + sight.lifts, 1)

  if sight.moves + sight.lifts == 0 or game.is_over() { return lead <= 0 }

  // Past its `moves`, a rival takes any snip that's allowed as a chance to wait, and looks no
  // further along that line.
  if sight.moves == 0 and lead <= 0 and any hook in game.heap.hooks { game.allows(:snip(hook)) } {
    return true
  }

  lead <= -beyond_any_lead or any move: Move {
    game.allows(move) and (sight.moves > 0 or move is :lift(_)) and secures(game, move, sight, lead)
  }
}

// A choice of move that's made a little at a time, so that the page can go on drawing.
pub type Thought {
  pub readonly game: Game,
  sight: Sight,
  moves: List<Move>,
  tried: Int = 0,
  pub readonly best: Move?,
  best_lead: Int = -beyond_any_lead,
}
  // It weighs up every lift and every snip that's allowed.
  claim every move: Move { @moves.has(move) == @game.allows(move) }
  claim @sight.moves + @sight.lifts > 0
  claim 0 <= @tried <= @moves.size

  // The move is always within the rules, and there always is one until the game is over.
  claim if @best is some(move) { @game.allows(move) } else { @game.is_over() }

  // The best move so far secures its lead, and none that's been tried secures more.
  claim @best_lead >= -beyond_any_lead
  claim @best_lead == -beyond_any_lead
    or (@best is some(move) and secures(@game, move, @sight, @best_lead))
  claim every move in @moves[..@tried] {
    every lead in @best_lead + 1..=beyond_any_lead { not secures(@game, move, @sight, lead) }
  }

pub fn Thought.new(game: Game, rival: Rival) -> Thought {
  claim result.game == game and result.sight == rival.sight and result.tried == 0

  moves = in_order_of_liking(game, game.moves())
  Thought { game, sight: rival.sight, best: moves.first(), moves }
}

pub spec fn Thought.moves_left(self) -> Int { @moves.size - @tried }

pub fn Thought.is_done(self) -> Bool {
  claim result == (@moves_left() == 0)

  @tried >= @moves.size
}

pub fn Thought.try_next(edit self) {
  claim @game == old @game and @sight == old @sight and @moves == old @moves

  // Nobody thinks for ever: each call ends, and leaves one move fewer to try.
  claim terminates
  claim @moves_left() == max((old self).moves_left() - 1, 0)

  move = @moves.get(@tried) else return
  @tried += 1
  lead = lead_after(@game, move, @sight, @best_lead, beyond_any_lead)
  if lead > @best_lead {
    @best = move
    @best_lead = lead
  }
}

// Once a rival has finished thinking, no lift or snip secures more than the move that it picked.
pub proof fn picks_the_best(thought: Thought, other: Move, lead: Int) {
  require thought.is_done() and thought.game.allows(other)
  require -beyond_any_lead < lead <= beyond_any_lead
  require secures(thought.game, other, thought.sight, lead)
  claim thought.best is some(best)
    and thought.best_lead >= lead
    and secures(thought.game, best, thought.sight, thought.best_lead)
}

// How much more than the other player the one who makes this move can count on gaining. This is an
// alpha-beta search, so an answer that isn't between `floor` and `ceiling` is only a bound.
fn lead_after(game: Game, move: Move, sight: Sight, floor: Int, ceiling: Int) -> Int {
  proved require sight.moves + sight.lifts > 0
  claim every lead in floor + 1..=result { secures(game, move, sight, lead) }
  claim every lead in result + 1..=ceiling { not secures(game, move, sight, lead) }
  decreases (sight.moves + sight.lifts, 0)

  gain = game.gain(move)

  // The last turn in sight needn't be played out.
  if sight.moves + sight.lifts == 1 { return gain }
  gain - best_lead(game.after(move), sight.one_turn_on(), gain - ceiling, gain - floor)
}

fn best_lead(game: Game, sight: Sight, floor: Int, ceiling: Int) -> Int {
  proved require sight.moves + sight.lifts >= 0
  claim every lead in floor + 1..=result { can_count_on(game, sight, lead) }
  claim every lead in result + 1..=ceiling { not can_count_on(game, sight, lead) }
  decreases (sight.moves + sight.lifts, 1)

  if sight.moves + sight.lifts == 0 or game.is_over() { return 0 }

  // Where snips are no longer tried one by one, any hook stands for the chance to wait, but only
  // for a player who could snip it.
  can_wait = sight.moves == 0 and not game.heap.hooks.is_empty() and not game.is_bound_to_lift()
  var best = if can_wait { 0 } else { -beyond_any_lead }
  if best >= ceiling { return best }
  moves = in_order_of_liking(game, if sight.moves > 0 { game.moves() } else { game.lifts() })
  for at, move in moves {
    invariant best >= -beyond_any_lead and (not can_wait or best >= 0)

    // `best` can be counted on, and no move that's been tried does better.
    invariant every lead in floor + 1..=best { can_count_on(game, sight, lead) }
    invariant every tried in moves[..at] {
      every lead in best + 1..=ceiling { not secures(game, tried, sight, lead) }
    }

    if best >= ceiling { break }
    best = max(best, lead_after(game, move, sight, max(floor, best), ceiling))
  }

  best
}

fn Sight.one_turn_on(self) -> Sight {
  claim result.moves + result.lifts == @moves + @lifts - 1
  claim result.moves == if @moves > 0 { @moves - 1 } else { @moves }

  if @moves > 0 { Sight { ..self, moves: @moves - 1 } } else { Sight { ..self, lifts: @lifts - 1 } }
}

// Of moves that look equally good the first is played. So a rival doesn't snip when a lift does as
// well, and doesn't cut off treasure just to pass the time.
fn in_order_of_liking(game: Game, moves: [Move]) -> List<Move> {
  claim is_permutation(result, moves)

  moves.sorted_by(move => -appeal(game, move))
}

fn appeal(game: Game, move: Move) -> Int {
  :snip(hook) = move else return game.gain(move)
  hanging = game.heap.pieces[hook.to].kind
  if hanging.is_iron { 0 } else { -hanging.value.abs() }
}
