// Keeps the bout in the browser, so that a reload doesn't lose it.
import json { Json }
import storage
import ./rules/bout { Bout, Setup, replay_restores }
import ./rules/game { Move }

// Only the moves are kept. They're played again when the page opens, so whatever has happened to
// the saved text, the game that comes back is one that the rules allow.
data SavedBout { setup: Setup, moves: List<Move> = [] }
SavedBout is Json

fn SavedBout.of(bout: Bout) -> SavedBout { SavedBout { setup: bout.setup, moves: bout.moves() } }

fn SavedBout.restore(self) -> Bout { Bout.replay(@setup, @moves) }

// What's restored is the bout that was saved: its heap, its players, its game and its turns.
pub proof fn restores_what_was_saved(bout: Bout) {
  claim if SavedBout.of(bout).restore() returns again { again == bout }

  replay_restores(bout)
}

const first_visit = SavedBout { setup: Setup { heap_number: 1, rival: :nipper, starter: :left } }

live saved = storage.slot("bout", first_visit)

pub fn load() -> Bout { @saved.value.restore() }

pub fn save(bout: Bout) { @saved.set(SavedBout.of(bout)) }
