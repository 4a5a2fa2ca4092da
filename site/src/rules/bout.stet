// One game from its deal to now: who is playing, and the moves that they've made.
import ./dealing { HeapNumber, deal, last_heap }
import ./game { Game, Move, move_has_one_outcome }
import ./heap { Side }
import ./ration { Rations, Stock, Stocks }
import ./rival { Rival }
import ./scrap { Limit, usual_limit }

// A rival plays from the right bank. With none, two people share the page. With no rations, snips
// are unlimited.
pub data Setup {
  heap_number: HeapNumber,
  rival: Rival?,
  starter: Side,
  rations: Rations? = none,
  limit: Limit = usual_limit,
}

pub fn Setup.rival_on(self, side: Side) -> Rival? {
  claim (result is none) == (side == :left or @rival is none)
  claim result is none or result == @rival

  if side == :right { @rival } else { none }
}

pub fn Setup.on_next_heap(self) -> Setup {
  Setup { ..self, heap_number: @heap_number % last_heap + 1 }
}

pub fn Setup.opening(self) -> Game {
  claim result.heap == deal(@heap_number) and result.turn == @starter and result.limit == @limit

  // Each player starts with their own ration, whoever moves first.
  claim match @rations {
    none => result.stocks is none
    some(rations) => result.stock(:left) == Stock { snips: rations.left, ration: rations.left }
      and result.stock(:right) == Stock { snips: rations.right, ration: rations.right }
  }

  Game {
    heap: deal(@heap_number),
    turn: @starter,
    limit: @limit,
    stocks: @rations.map(Stocks.full),
  }
}

pub data Turn { before: Game, move: Move }

pub type Bout { pub readonly setup: Setup, pub readonly game: Game, pub readonly turns: List<Turn> }
  // The game is the deal with the turns played on it, and each of them was allowed.
  claim @setup.opening() returns _ and game_at(@turns, @game, 0) == @setup.opening()
  claim every at, turn in @turns {
    game_at(@turns, @game, at + 1).comes_of(turn.before, turn.move)
  }

  // The crane's limit is the chosen one, all through the game.
  claim @game.limit == @setup.limit
  claim every turn in @turns { turn.before.limit == @setup.limit }

// The game as it stood once some number of the turns had been taken.
spec fn game_at(turns: [Turn], latest: Game, count: Int) -> Game {
  if 0 <= count < turns.size { turns[count].before } else { latest }
}

pub fn Bout.new(setup: Setup) -> Bout {
  claim result.setup == setup and result.turns.is_empty()

  Bout { setup, game: setup.opening(), turns: [] }
}

// Returns false, and changes nothing, if the move is against the rules.
pub fn Bout.play(edit self, move: Move) -> Bool {
  claim result == (old @game).allows(move)
  claim if result {
    @turns == old @turns + [Turn { before: old @game, move }]
  } else {
    identical(self, old self)
  }

  // A move leaves the very game that the trace and the rivals foresaw.
  claim @game == (old @game).after(move) and @setup == old @setup

  // It takes no more out of the canal than the chosen crane can bear.
  claim (old @game).heap.weight_left() - @game.heap.weight_left() <= @setup.limit

  turn = Turn { before: copy @game, move }
  if not @game.play(move) { return false }
  @turns.push(turn)
  true
}

pub fn Bout.moves(self) -> List<Move> { @turns.map(turn => turn.move) }

// Plays the moves from the deal, and stops short of the first that's against the rules.
pub fn Bout.replay(setup: Setup, moves: [Move]) -> Bout {
  claim result.setup == setup and moves.starts_with(result.moves())
  claim if moves.get(result.turns.size) is some(next) { not result.game.allows(next) }

  var bout = Bout(setup)
  for move in moves {
    if not bout.play(move) { break }
  }

  bout
}

// A bout's setup and moves are all that it takes to bring it back.
pub proof fn replay_restores(bout: Bout) {
  claim if Bout.replay(bout.setup, bout.moves()) returns again { again == bout }

  if Bout.replay(bout.setup, bout.moves()) returns again {
    same_moves_give_same_game(bout, again, again.turns.size)
    prove again.game == game_at(bout.turns, bout.game, again.turns.size)
    prove again.turns.size == bout.turns.size
  }
}

proof fn same_moves_give_same_game(a: Bout, b: Bout, count: Int) {
  require a.setup == b.setup and 0 <= count <= min(a.turns.size, b.turns.size)
  require every at in 0..count { a.turns[at].move == b.turns[at].move }
  claim every at in 0..=count { game_at(a.turns, a.game, at) == game_at(b.turns, b.game, at) }

  if count > 0 {
    same_moves_give_same_game(a, b, count - 1)
    turn = a.turns[count - 1]
    move_has_one_outcome(
      turn.before,
      turn.move,
      game_at(a.turns, a.game, count),
      game_at(b.turns, b.game, count),
    )
  }
}

// The latest turn that a person took, if there is one.
fn Bout.last_turn_by_hand(self) -> Size? {
  @turns.find_last_where(turn => @setup.rival_on(turn.before.turn) is none)
}

spec fn Setup.is_by_hand(self, turn: Turn) -> Bool { @rival is none or turn.before.turn == :left }

pub fn Bout.can_undo(self) -> Bool {
  claim result == any turn in @turns { @setup.is_by_hand(turn) }

  @last_turn_by_hand() is not none
}

// Takes back a person's latest move, along with any reply that the rival has made to it.
pub fn Bout.undo(edit self) {
  spec before = old self
  claim if not before.can_undo() { identical(self, before) }
  claim if before.can_undo() {
    @turns.size < before.turns.size
      and @setup == before.setup
      and @turns == before.turns[..@turns.size]
      and @game == before.turns[@turns.size].before
      and @setup.is_by_hand(before.turns[@turns.size])
      and every turn in before.turns[@turns.size + 1..] { not @setup.is_by_hand(turn) }
  }

  // Undo never hands the move to the rival, and takes back at most one move of each player's.
  claim if before.can_undo() { @setup.rival_on(@game.turn) is none }
  claim before.turns.size - @turns.size <= if @setup.rival is none { 1 } else { 2 }

  at = @last_turn_by_hand() else return
  prove if at + 2 < @turns.size { @turns[at + 1].before.turn != @turns[at + 2].before.turn }

  @game = @turns[at].before
  @turns.truncate(at)
}
