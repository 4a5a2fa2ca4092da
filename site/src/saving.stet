// Keeps the bout in the browser, so that a reload doesn't lose it.
import json { Json }
import storage
import ./rules/bout { Bout, Setup }
import ./rules/game { Move }

// Only the moves are kept. They're played again when the page opens, so whatever has happened to
// the saved text, the game that comes back is one that the rules allow.
data SavedBout { setup: Setup, moves: List<Move> = [] }
SavedBout is Json

const first_visit = SavedBout { setup: Setup { heap_number: 1, rival: :nipper, starter: :left } }

live saved = storage.slot("bout", first_visit)

pub fn load() -> Bout {
  var bout = Bout(@saved.value.setup)
  for move in @saved.value.moves {
    if not bout.play(move) { break }
  }

  bout
}

pub fn save(bout: Bout) {
  @saved.set(SavedBout { setup: bout.setup, moves: bout.turns.map(turn => turn.move) })
}
