// How high each piece lies. Pieces fall straight down until they meet the mud or another piece, so
// the picture of the heap always agrees with the rule about what's exposed.
import ./heap { Piece, columns }

// The level of the first free place in each column, where level 0 is the mud.
pub type Skyline { pub readonly tops: List<Int> = List.filled(columns, 0) }

pub fn Skyline.new() -> Skyline { Skyline {} }

// The tops of the columns that a piece lies across.
pub fn Skyline.under(self, piece: Piece) -> [Int] {
  @tops[piece.column..piece.column + piece.kind.width]
}

pub fn Skyline.level_for(self, piece: Piece) -> Int {
  claim every column, top in @tops { not piece.lies_across(column) or top <= result }

  @under(piece).max() else 0
}

spec fn Skyline.is_above(self, piece: Piece, level: Int) -> Bool {
  every column, top in @tops { not piece.lies_across(column) or top > level }
}

pub fn Skyline.add(edit self, piece: Piece) {
  claim @tops.size == old @tops.size
  claim every column, top in old @tops {
    @tops[column] == if piece.lies_across(column) { (old self).level_for(piece) + 1 } else { top }
  }

  top = @level_for(piece) + 1
  for column in piece.column..piece.column + piece.kind.width { @tops[column] = top }
}

// Where a piece has come to rest. `lean` is -1, 0 or 1, and is 1 if the piece is propped up on
// its left and so tips to its right.
pub data Rest { level: Int, lean: F64 }

// A rest for each piece. For one that has been taken, that's where it would lie if it were there.
pub fn rests(pieces: [Piece]) -> List<Rest> {
  claim result.size == pieces.size
  claim every upper in 0..pieces.size {
    every lower in 0..upper {
      if pieces[lower].taken_by is none and pieces[upper].shares_a_column(pieces[lower]) {
        result[upper].level > result[lower].level
      }
    }
  }

  var skyline = Skyline(), found = List<Rest>()
  for at, piece in pieces {
    invariant found.size == at
    invariant every lower in 0..at {
      pieces[lower].taken_by is not none or skyline.is_above(pieces[lower], found[lower].level)
    }

    level = skyline.level_for(piece)
    tops = skyline.under(piece)
    left_gap = min(level - tops[0], 1)
    right_gap = min(level - tops[tops.size - 1], 1)
    found.push(Rest { level, lean: F64(right_gap - left_gap) })
    if piece.taken_by is none { skyline.add(piece) }
  }

  found
}
