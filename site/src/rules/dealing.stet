// Makes a heap from its number. The same number always gives the same heap.
import random { Rng }
import ./game { Game }
import ./heap { Column, Heap, Piece, columns }
import ./scrap { Kind, prize_value, usual_limit }
import ./stacking { Skyline, rests }
import ./tangle { Hook }

pub const last_heap = 9999
pub type HeapNumber = Int where 1 <= it <= last_heap, "Choose a number from 1 to 9999."

pub const most_levels = 5
const hook_count = 17

// These fill the mud from bank to bank. Only iron lies higher, so that nothing which the magnet
// can't lift ever buries something that it can.
const sunken: List<Kind> = [:cup, :bell, :kettle, :boot, :tyre, :cone, :safe]
const cycles: List<Kind> = [:bicycle, :delivery_bike, :racer, :tandem, :penny_farthing]

const clutter: List<Kind> = [
  :anchor, :handcart, :bathtub, :pram, :trolley, :churn, :bedspring, :gate, :oil_drum,
]

pub fn deal(number: HeapNumber) -> Heap {
  var rng = random.new(number)
  loop {
    pieces = pile_up(edit rng)
    if rests(pieces).any(rest => rest.level >= most_levels) { continue }
    heap = Heap(pieces, hook_up(pieces, edit rng))
    if opens_well(heap) { return heap }
  }
}

// The first player has a choice of lifts but no prize, and meets both a load of several pieces and
// one that's too heavy. This goes by the usual crane, so that a number's heap is the same with any.
fn opens_well(heap: Heap) -> Bool {
  game = Game { heap, turn: :left, limit: usual_limit }
  lifts = game.lifts()
  lifts.size >= 2
    and lifts.all(lift => game.gain(lift) < prize_value)
    and lifts.any(lift => lift is :lift(id) and heap.load(id).size > 1)
    and heap.ids().any(id => heap.obstacle(id, usual_limit) == :too_heavy)
}

fn pile_up(edit rng: Rng) -> List<Piece> {
  var pieces = List<Piece>(), skyline = Skyline()
  for at, kind in rng.sample(sunken, sunken.size) { pieces.push(Piece { kind, column: 2 * at }) }
  for piece in pieces { skyline.add(piece) }
  for kind in throwing_order(edit rng) {
    piece = Piece { kind, column: landing(skyline, kind, edit rng) }
    skyline.add(piece)
    pieces.push(piece)
  }

  pieces
}

// The last few pieces are always clutter, so the cycles have to be dug for.
fn throwing_order(edit rng: Rng) -> List<Kind> {
  junk = rng.sample(clutter, 8)
  var order = cycles + junk[4..]
  rng.shuffle(edit order)
  order + junk[..4]
}

// A piece tends to land low down, well supported and toward the middle.
fn landing(skyline: Skyline, kind: Kind, edit rng: Rng) -> Column {
  var best: Column = 0, least_cost = F64.infinity()
  for column in 0..=columns - kind.width {
    piece = Piece { kind, column }
    level = skyline.level_for(piece)
    gaps = skyline.under(piece).sum(top => level - top)
    off_middle = (2 * column + kind.width - columns).abs()
    cost = F64(3 * level + 2 * gaps) + 0.15 * F64(off_middle) + 2.5 * rng.float()
    if cost < least_cost {
      best = column
      least_cost = cost
    }
  }

  best
}

// Every heap has a loop, and a hook to each piece that can't come up without one. A prize gets two
// where there's room, so that it takes more than one snip to lose it for good.
fn hook_up(pieces: [Piece], edit rng: Rng) -> List<Hook> {
  var choices = possible_hooks(pieces)
  rng.shuffle(edit choices)
  var hooks = first_loop(choices)
  for id, piece in pieces {
    if piece.kind.is_iron { continue }
    leading_here = choices.filter(hook => hook.to == id)
    wanted = if piece.kind.value >= prize_value { 2 } else { 1 }
    hooks.extend(leading_here[..min(wanted, leading_here.size)])
  }

  // The rest run down or across above the mud, and go first to the pieces that have fewest.
  levels = rests(pieces).map(rest => rest.level)
  choices.retain(hook => levels[hook.from] >= levels[hook.to] > 0)
  while hooks.size < hook_count {
    choices.retain(
      hook => not hooks.has(hook) and not hooks.has(Hook { from: hook.to, to: hook.from })
    )
    next = choices.min_by(hook => hooks.count(it => it.from == hook.from or it.to == hook.from))
      else break
    hooks.push(next)
  }

  hooks.sorted_by(hook => (hook.from, hook.to))
}

// A hook can run from iron to any piece that touches it, even at a corner.
fn possible_hooks(pieces: [Piece]) -> List<Hook> {
  levels = rests(pieces).map(rest => rest.level)
  var found = List<Hook>()
  for from, a in pieces {
    for to, b in pieces {
      is_beside = a.column <= b.column + b.kind.width and b.column <= a.column + a.kind.width
      if a.kind.is_iron and from != to and is_beside and (levels[from] - levels[to]).abs() <= 1 {
        found.push(Hook { from, to })
      }
    }
  }

  found
}

fn first_loop(choices: [Hook]) -> List<Hook> {
  for first in choices {
    for second in choices {
      closing = Hook { from: second.to, to: first.from }
      if second.from == first.to and choices.has(closing) { return [first, second, closing] }
    }
  }

  []
}
