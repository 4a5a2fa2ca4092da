// One game from its deal to now: who is playing, and the moves that they've made.
import ./dealing { HeapNumber, deal, last_heap }
import ./game { Game, Move }
import ./heap { Side }
import ./rival { Rival }

// A rival plays from the right bank. With none, two people share the page.
pub data Setup { heap_number: HeapNumber, rival: Rival?, starter: Side }

pub fn Setup.rival_on(self, side: Side) -> Rival? {
  if side == :right { @rival } else { none }
}

pub fn Setup.on_next_heap(self) -> Setup {
  Setup { ..self, heap_number: @heap_number % last_heap + 1 }
}

pub data Turn { before: Game, move: Move }

pub type Bout { pub readonly setup: Setup, pub readonly game: Game, pub readonly turns: List<Turn> }

pub fn Bout.new(setup: Setup) -> Bout {
  Bout { setup, game: Game { heap: deal(setup.heap_number), turn: setup.starter }, turns: [] }
}

// Returns false, and changes nothing, if the move is against the rules.
pub fn Bout.play(edit self, move: Move) -> Bool {
  claim result == (old @game).allows(move)
  claim if result {
    @turns == old @turns + [Turn { before: old @game, move }]
  } else {
    identical(self, old self)
  }

  // A move leaves the very game that the trace and the rivals foresaw.
  claim @game == (old @game).after(move) and @setup == old @setup

  turn = Turn { before: copy @game, move }
  if not @game.play(move) { return false }
  @turns.push(turn)
  true
}

// The latest turn that a person took, if there is one.
fn Bout.last_turn_by_hand(self) -> Size? {
  @turns.find_last_where(turn => @setup.rival_on(turn.before.turn) is none)
}

pub fn Bout.can_undo(self) -> Bool { @last_turn_by_hand() is not none }

// Takes back a person's latest move, along with any reply that the rival has made to it.
pub fn Bout.undo(edit self) {
  at = @last_turn_by_hand() else return
  @game = @turns[at].before
  @turns.truncate(at)
}
