import codec
import sha256
import ./tangle { reachable }

test "a number always gives the same heap, and the next number gives another" {
  expect deal(7) == deal(7) and deal(7) != deal(8)
}

// All that a player can tell about a heap. It's spelled out here, so that renaming something in the
// code doesn't change it.
fn spelled(heap: Heap) -> Text {
  pieces = heap.pieces.map(piece => {
    kind = piece.kind
    "{kind.label} {kind.weight} {kind.value} {kind.width} {kind.is_iron} at {piece.column}"
  })

  "{pieces.join(", ")}; {heap.hooks.map(hook => "{hook.from}>{hook.to}").join(" ")}\n"
}

fn fingerprint(first: HeapNumber, last: HeapNumber) -> Text {
  var hash = sha256.Sha256()
  for number in first..=last { hash.add(spelled(deal(number))) }
  codec.hex(hash.digest()[..8])
}

// People share heap numbers, and a saved game is just a number and its moves. So if this fails,
// mend the deal and not the fingerprints.
test fingerprint {
  1, 1       => "b3968b672879c473"
  2, 99      => "4417acc4cd51ae2a"
  100, 999   => "cc3e4cefdaf31439"
  1000, 1999 => "ee0e70da517fb5b4"
  2000, 2999 => "b159ece50222ce95"
  3000, 3999 => "91cdaf080a24299a"
  4000, 4999 => "53c31c5df579032a"
  5000, 5999 => "efbaf655a60b61fd"
  6000, 6999 => "c5510e1819a9abad"
  7000, 7999 => "a836d1a9dbc6b447"
  8000, 8999 => "35c9562c76d6f094"
  9000, 9999 => "66fbc99af3adbde1"
}

// There are few enough heaps to try every one. Each run of a test takes a ninth of them.
fn ninth(part: Int) -> List<Heap> { List.filled_by(1111, at => deal(1 + 1111 * part + at)) }

expect 9 * 1111 == last_heap

test "every heap fits the canal, has a loop, and has nothing that's out of reach" {
  for heap in ninth(each(0..9)) {
    expect heap.pieces.size == 20 and heap.hooks.size == 17
    expect heap.pieces.all(piece => piece.taken_by is none)
    expect heap.pieces.all(piece => piece.column + piece.kind.width <= 14)
    expect heap.hooks.any(hook => reachable(heap.hooks, hook.to).has(hook.from))
    expect heap.hooks.all(hook => hook.from != hook.to and heap.pieces[hook.from].kind.is_iron)
    expect heap.has_only_iron_on_top()
    for id, rest in rests(heap.pieces) {
      expect rest.level < 5
      if heap.pieces[id].kind.is_iron { continue }
      expect rest.level == 0 and heap.hooks.any(hook => hook.to == id)
    }
  }
}

test "with the 100 kg crane, the first player can't simply take a prize" {
  for heap in ninth(each(0..9)) {
    game = Game { heap, turn: :left, limit: 100 }
    expect not game.lifts().is_empty() and game.lifts().all(lift => game.gain(lift) < 20)
  }
}

test "no two pieces share a name and no hook is doubled, so the page's words are never ambiguous" {
  for heap in ninth(each(0..9)) {
    expect Set.of(heap.pieces.map(piece => piece.kind.label)).size == 20
    expect Set.of(heap.hooks).size == 17
  }
}
