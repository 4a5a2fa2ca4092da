import ../rules/dealing { HeapNumber, deal }
import ../rules/game { Game }
import ../rules/samples { positions }
import ../rules/scrap { Limit }

const arrows = [point(1.0, 0.0), point(-1.0, 0.0), point(0.0, 1.0), point(0.0, -1.0)]

// How many targets the arrow keys can get to from one of them, counting that one.
fn count_within_reach(all: [Target], start: Target) -> Int {
  var reached: List<Target> = [start], followed = 0
  while followed < reached.size {
    for arrow in arrows {
      next = next_toward(all, reached[followed].middle, arrow) else continue
      if not reached.has(next) { reached.push(next) }
    }

    followed += 1
  }

  reached.size
}

test "the arrow keys can get to a ring that's hemmed in by others" {
  all = targets(deal(each(11, 14, 16)))
  expect all.all(start => count_within_reach(all, start) == all.size)
}

test "the arrow keys can get to every piece and ring, all through a game" (
  number: HeapNumber,
  limit: Limit,
  picks: [u8; 12],
) {
  opening = Game { heap: deal(number), turn: :left, limit }
  for turn, game in positions(opening, picks, :mostly_lifts) {
    all = targets(game.heap)
    expect count_within_reach(all, all[Int(picks[turn]) % all.size]) == all.size
  }
}
