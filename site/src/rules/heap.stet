// The heap of scrap: what's exposed, what hangs from what, and what the crane will lift.
import ./scrap { Kind, Limit }
import ./tangle { Hook, fewer_hooks_reach_less, has_no_repeats, is_all_that_hangs, reachable }

// A player is known by the bank that their skip stands on.
pub type Side = left | right

pub fn Side.other(self) -> Side {
  claim result != self

  if self == :left { :right } else { :left }
}

// The canal's bed is divided into columns.
pub const columns = 14
pub type Column = Int where 0 <= it < columns

// `column` is the leftmost of the columns that the piece lies across.
pub data Piece { kind: Kind, column: Column, taken_by: Side? = none }

pub fn Piece.shares_a_column(self, other: Piece) -> Bool {
  claim result == any column: Int { @lies_across(column) and other.lies_across(column) }

  spec rightmost_start = max(@column, other.column)
  prove (@lies_across(rightmost_start) and other.lies_across(rightmost_start))
    == (@column < other.column + other.kind.width and other.column < @column + @kind.width)
  @column < other.column + other.kind.width and other.column < @column + @kind.width
}

pub spec fn Piece.lies_across(self, column: Int) -> Bool {
  @column <= column < @column + @kind.width
}

// Why the crane won't lift a piece.
pub type Obstacle = gone | not_iron | buried | too_heavy

// The pieces are in the order that they were thrown in, so each lies over any earlier one that it
// shares a column with. A piece's number is its place in that list, which it keeps once it's taken.
pub type Heap { pub readonly pieces: List<Piece>, pub readonly hooks: List<Hook> }
  // A hook only joins pieces that are still in the canal.
  claim every hook in @hooks { is_there(@pieces, hook.from) and is_there(@pieces, hook.to) }

fn is_there(pieces: [Piece], id: Int) -> Bool {
  0 <= id < pieces.size and pieces[id].taken_by is none
}

pub fn Heap.new(pieces: [Piece], hooks: [Hook]) -> Heap {
  require hooks.all(hook => is_there(pieces, hook.from) and is_there(pieces, hook.to))
  claim result.pieces == pieces and result.hooks == hooks

  Heap { pieces, hooks }
}

pub fn Heap.ids(self) -> List<Int> {
  claim result == range_list(0, @pieces.size)

  List.filled_by(@pieces.size, id => Int(id))
}

pub fn Heap.holds(self, id: Int) -> Bool {
  claim result == (@pieces.get(id) is some(piece) and piece.taken_by is none)

  is_there(@pieces, id)
}

// Whether the piece is in the canal with nothing over it.
pub fn Heap.is_exposed(self, id: Int) -> Bool {
  claim result == (@holds(id) and every other in id + 1..@pieces.size { not @lies_over(other, id) })

  if not @holds(id) { return false }
  for other in id + 1..@pieces.size {
    if @lies_over(other, id) { return false }
  }

  true
}

pub fn Heap.lies_over(self, upper: Int, lower: Int) -> Bool {
  claim result
    == (@holds(upper) and @holds(lower) and lower < upper and any column: Int {
      @pieces[upper].lies_across(column) and @pieces[lower].lies_across(column)
    })

  upper > lower
    and @holds(upper)
    and @holds(lower)
    and @pieces[upper].shares_a_column(@pieces[lower])
}

pub fn Heap.lying_over(self, id: Int) -> List<Int> {
  claim every other: Int { result.has(other) == @lies_over(other, id) }

  @ids().filter(other => @lies_over(other, id))
}

// Whether the magnet can get hold of the piece, whatever hangs from it.
pub fn Heap.can_grip(self, id: Int) -> Bool {
  claim result == (@is_exposed(id) and @pieces[id].kind.is_iron)

  @holds(id) and @pieces[id].kind.is_iron and @is_exposed(id)
}

// Nothing that the magnet can't lift lies over anything. Every dealt heap is like this.
pub fn Heap.has_only_iron_on_top(self) -> Bool {
  claim result == every upper in 0..@pieces.size {
    @pieces[upper].kind.is_iron or every lower in 0..upper { not @lies_over(upper, lower) }
  }

  ids = @ids()
  ids.all(upper => @pieces[upper].kind.is_iron or ids.all(lower => not @lies_over(upper, lower)))
}

// Whether the piece is in the canal with no way out: the magnet won't hold it, and no hook does.
pub fn Heap.is_stranded(self, id: Int) -> Bool {
  claim result
    == (@holds(id) and not @pieces[id].kind.is_iron and every hook in @hooks { hook.to != id })

  @holds(id) and not @pieces[id].kind.is_iron and @hooks.all(hook => hook.to != id)
}

// The piece, and then everything that hangs from it.
pub fn Heap.load(self, id: Int) -> List<Int> {
  require @holds(id)
  claim is_all_that_hangs(@hooks, id, result) and has_no_repeats(result)
  claim if @hooks.is_empty() { result == [id] }
  claim every piece in result { @holds(piece) }

  reachable(@hooks, id)
}

pub fn Heap.weight(self, ids: [Int]) -> Int {
  require ids.all(id => 0 <= id < @pieces.size)

  ids.sum(id => @pieces[id].kind.weight)
}

pub proof fn fewer_hooks_weigh_less(heap: Heap, cut: Heap, id: Int) {
  require heap.holds(id) and cut.pieces == heap.pieces
  require every hook in cut.hooks { heap.hooks.has(hook) }
  claim cut.weight(cut.load(id)) <= heap.weight(heap.load(id))

  fewer_hooks_reach_less(heap.hooks, heap.load(id), cut.hooks, cut.load(id), id)
  part_weighs_less(heap.pieces, cut.load(id), heap.load(id))
}

proof fn part_weighs_less(pieces: [Piece], part: [Int], whole: [Int]) {
  require every id in whole { 0 <= id < pieces.size }
  require has_no_repeats(part) and every id in part { whole.has(id) }
  claim part.sum(id => pieces[id].kind.weight) <= whole.sum(id => pieces[id].kind.weight)

  if part.last() is some(last) and whole.find(last) is some(at) {
    part_weighs_less(pieces, part[..part.size - 1], whole.without(at))
  }
}

pub fn Heap.value(self, ids: [Int]) -> Int {
  require ids.all(id => 0 <= id < @pieces.size)

  ids.sum(id => @pieces[id].kind.value)
}

pub fn Heap.obstacle(self, id: Int, limit: Limit) -> Obstacle? {
  claim (result is none) == (@can_grip(id) and @weight(@load(id)) <= limit)

  // The reason is a true one, and it's the first that applies.
  spec is_iron = @holds(id) and @pieces[id].kind.is_iron
  claim (result == :gone) == not @holds(id)
  claim (result == :not_iron) == (@holds(id) and not is_iron)
  claim (result == :buried) == (is_iron and not @lying_over(id).is_empty())
  claim (result == :too_heavy) == (@can_grip(id) and @weight(@load(id)) > limit)

  if not @holds(id) { return :gone }
  if not @pieces[id].kind.is_iron { return :not_iron }
  if not @is_exposed(id) { return :buried }
  if @weight(@load(id)) > limit { return :too_heavy }
  none
}

pub fn Heap.can_lift(self, id: Int, limit: Limit) -> Bool { @obstacle(id, limit) is none }

// What's in one player's skip, with the most valuable first.
pub fn Heap.skip(self, side: Side) -> List<Kind> {
  claim every kind: Kind {
    result.count(it => it == kind)
      == @pieces.count(piece => piece.kind == kind and piece.taken_by == side)
  }

  claim result.sum(kind => kind.value) == @haul(side)
  claim every at in 1..result.size { result[at - 1].value >= result[at].value }

  taken = @pieces.filter(piece => piece.taken_by == side)
  taken.map(piece => piece.kind).sorted_by(kind => -kind.value)
}

// What everything in one player's skip is worth.
pub fn Heap.haul(self, side: Side) -> Int {
  claim result == @pieces.filter(piece => piece.taken_by == side).sum(piece => piece.kind.value)

  @pieces.sum(piece => worth_to(side, piece))
}

fn worth_to(side: Side, piece: Piece) -> Int {
  if piece.taken_by == side { piece.kind.value } else { 0 }
}

// What everything that's still in the canal weighs.
pub spec fn Heap.weight_left(self) -> Int { @pieces.sum(weight_in_canal) }

spec fn weight_in_canal(piece: Piece) -> Int {
  if piece.taken_by is none { piece.kind.weight } else { 0 }
}

// How many pieces and hooks are still in the canal.
pub spec fn Heap.things_left(self) -> Int { count_in_canal(@pieces) + @hooks.size }

spec fn count_in_canal(pieces: [Piece]) -> Int { pieces.count(piece => piece.taken_by is none) }

// Puts a piece's whole load in a player's skip. Hooks that led to the load from the rest slip off.
pub fn Heap.lift(edit self, id: Int, side: Side, limit: Limit) {
  require @can_lift(id, limit)
  spec load = (old self).load(id)
  claim @is_lifted_from(old self, load, side)
  claim @haul(side) == (old self).haul(side) + (old self).value(load)
  claim @haul(side.other()) == (old self).haul(side.other())
  claim @weight_left() == (old self).weight_left() - (old self).weight(load)
  claim @things_left() < (old self).things_left()

  lifted = @load(id)
  @hooks.retain(hook => not lifted.has(hook.to))
  for done, taken in lifted {
    invariant @pieces.size == old @pieces.size
    invariant every at, piece in old @pieces {
      @pieces[at] == if lifted[..done].has(at) { Piece { ..piece, taken_by: side } } else { piece }
    }

    invariant @haul(side) == (old self).haul(side) + (old self).value(lifted[..done])
    invariant @haul(side.other()) == (old self).haul(side.other())
    invariant @weight_left() == (old self).weight_left() - (old self).weight(lifted[..done])
    invariant count_in_canal(@pieces) == count_in_canal(old @pieces) - done

    @pieces[taken].taken_by = side
  }
}

// The load is in the skip, every hook that led to it has gone, and all else is as it was.
pub spec fn Heap.is_lifted_from(self, before: Heap, load: [Int], side: Side) -> Bool {
  @pieces.size == before.pieces.size
    and @hooks == before.hooks.filter(hook => not load.has(hook.to))
    and every at, piece in before.pieces {
      @pieces[at] == if load.has(at) { Piece { ..piece, taken_by: side } } else { piece }
    }
}

pub fn Heap.snip(edit self, hook: Hook) {
  require @hooks.has(hook)
  claim @is_snipped_from(old self, hook)

  _ = @hooks.remove(@hooks.find(hook) else panic("the hook isn't there"))
}

pub spec fn Heap.is_snipped_from(self, before: Heap, hook: Hook) -> Bool {
  @pieces == before.pieces
    and before.hooks.find(hook) is some(at)
    and @hooks == before.hooks.without(at)
}
