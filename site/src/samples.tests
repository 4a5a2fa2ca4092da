// Small heaps for the tests, whose answers can be worked out by hand.
import ./heap { Heap, Piece }
import ./scrap { Kind }
import ./tangle { Hook }

// Each piece is a kind and a column, and each hook is a pair of the pieces' numbers.
pub fn heap_of(pieces: [(Kind, Int)], hooks: [(Int, Int)] = []) -> Heap {
  Heap(
    pieces.map(((kind, column)) => Piece { kind, column }),
    hooks.map(((from, to)) => Hook { from, to }),
  )
}
