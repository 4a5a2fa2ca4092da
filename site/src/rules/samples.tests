// What the tests of games share: small heaps whose answers can be worked out by hand, and ways to
// play a game on.
import ./game { Game, Move }
import ./heap { Heap, Piece }
import ./ration { Ration, Rations, Stock, Stocks }
import ./rival { Rival, Thought }
import ./scrap { Kind, Limit }
import ./tangle { Hook }

// Each piece is a kind and a column, and each hook is a pair of the pieces' numbers.
pub fn heap_of(pieces: [(Kind, Int)], hooks: [(Int, Int)] = []) -> Heap {
  Heap(
    pieces.map(((kind, column)) => Piece { kind, column }),
    hooks.map(((from, to)) => Hook { from, to }),
  )
}

pub fn game_of(pieces: [(Kind, Int)], hooks: [(Int, Int)] = [], limit: Limit = 100) -> Game {
  Game { heap: heap_of(pieces, hooks: hooks), turn: :left, limit }
}

// Each player has some snips left, out of the same ration.
pub fn with_snips(game: Game, left: Ration, right: Ration, ration: Ration = 2) -> Game {
  Game {
    ..game,
    stocks: Stocks { left: Stock { snips: left, ration }, right: Stock { snips: right, ration } },
  }
}

pub fn rationed(game: Game, rations: Rations?) -> Game {
  Game { ..game, stocks: rations.map(Stocks.full) }
}

pub fn snip(from: Int, to: Int) -> Move { :snip(Hook { from, to }) }

// There are few columns and numbers, so that generated pieces often overlap and are often hooked.
pub type Few = Int where 0 <= it <= 7
pub data Jumble { pieces: List<(Kind, Few)>, hooks: List<(Few, Few)>, limit: Limit }

pub fn Jumble.game(self) -> Game {
  count = min(@pieces.size, 8)
  if count == 0 { return game_of([]) }
  game_of(
    @pieces[..count].map(((kind, column)) => (kind, Int(column))),
    hooks: @hooks[..min(@hooks.size, 6)].map(((from, to)) => (from % count, to % count)),
    limit: @limit,
  )
}

// The move that a rival settles on, once it has finished thinking.
pub fn choose(game: Game, rival: Rival) -> Move? {
  var thought = Thought(game, rival)
  while not thought.is_done() { thought.try_next() }
  thought.best
}

// How a drawn game chooses between lifts and snips. Lifts make the heap settle sooner.
pub type Habit = any_move | mostly_lifts | lifts_first

// Plays a move for each pick, until the game is over. Gives the game as it stood before each move.
pub fn positions(take game: Game, picks: [u8], habit: Habit) -> List<Game> {
  var found = List<Game>()
  for pick in picks {
    if game.is_over() { break }
    found.push(copy game)
    wants_lift = match habit {
      :any_move => false
      :mostly_lifts => pick % 3 != 0
      :lifts_first => true
    }

    moves = if wants_lift and not game.lifts().is_empty() { game.lifts() } else { game.moves() }
    expect game.play(moves[Int(pick) % moves.size])
  }

  found
}
