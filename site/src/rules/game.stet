// Two players take turns at one heap.
import ./heap { Heap, Side }
import ./ration { Stock, Stocks, Toll, big_load }
import ./scrap { Limit }
import ./tangle { Hook }

pub type Move = lift(id: Int) | snip(hook: Hook)

// Both players share the crane's limit. With no stocks, snips are unlimited.
pub data Game { heap: Heap, turn: Side, limit: Limit, stocks: Stocks? = none }

pub fn Game.stock(self, side: Side) -> Stock? { @stocks?.of(side) }

// A snip never uncovers anything, so once there's no iron to grip, no score can change.
pub fn Game.is_over(self) -> Bool {
  claim result == every id in 0..@heap.pieces.size { not @heap.can_grip(id) }

  for id in 0..@heap.pieces.size {
    if @heap.can_grip(id) { return false }
  }

  true
}

pub fn Game.is_out_of_snips(self) -> Bool { @stock(@turn)?.snips == 0 }

// A player with no snips left has to lift if they can, whatever that would lose them.
pub fn Game.is_bound_to_lift(self) -> Bool {
  claim result == (@stock(@turn)?.snips == 0 and any id: Int { @heap.can_lift(id, @limit) })

  if not @is_out_of_snips() { return false }
  for id in 0..@heap.pieces.size {
    if @heap.can_lift(id, @limit) { return true }
  }

  false
}

pub fn Game.allows(self, move: Move) -> Bool {
  claim if move is :lift(id) {
    result == (@heap.can_grip(id) and @heap.weight(@heap.load(id)) <= @limit)
  }

  claim if move is :snip(hook) {
    result == (@heap.hooks.has(hook) and not @is_over() and not @is_bound_to_lift())
  }

  match move {
    :lift(id) => @heap.can_lift(id, @limit)
    :snip(hook) => @heap.hooks.has(hook) and not @is_over() and not @is_bound_to_lift()
  }
}

// Whether the piece or hook that a move names is still there, even if the move would be refused.
pub fn Game.is_in_canal(self, move: Move) -> Bool {
  claim if @allows(move) { result }
  claim if move is :lift(id) { result == @heap.holds(id) }
  claim if move is :snip(hook) { result == @heap.hooks.has(hook) }

  match move {
    :lift(id) => @heap.holds(id)
    :snip(hook) => @heap.hooks.has(hook)
  }
}

pub fn Game.lifts(self) -> List<Move> {
  claim every move: Move { result.has(move) == (move is :lift(_) and @allows(move)) }
  claim every id: Int { result.has(:lift(id)) == @heap.can_lift(id, @limit) }

  // With no hooks left, any piece that can be gripped is light enough.
  claim if @heap.hooks.is_empty() and result.is_empty() { @is_over() }

  var found = List<Move>()
  for id in 0..@heap.pieces.size {
    invariant every move: Move {
      found.has(move) == (move is :lift(n) and n < id and @allows(move))
    }

    invariant if @heap.hooks.is_empty() and found.is_empty() {
      every n in 0..id { not @heap.can_grip(n) }
    }

    if @heap.can_lift(id, @limit) { found.push(:lift(id)) }
  }

  found
}

pub fn Game.snips(self) -> List<Move> {
  claim every move: Move { result.has(move) == (move is :snip(_) and @allows(move)) }

  if @is_over() or @is_bound_to_lift() { [] } else { @heap.hooks.map(hook => Move.snip(hook)) }
}

pub fn Game.moves(self) -> List<Move> {
  claim every move: Move { result.has(move) == @allows(move) }

  // Nobody is ever stuck.
  claim result.is_empty() == @is_over()

  (lifts, snips) = (@lifts(), @snips())
  prove every move in lifts { move is :lift(_) and @allows(move) }
  prove every move in snips { move is :snip(_) and @allows(move) }

  // A snip is only ever refused to a player who has a lift instead.
  prove if @is_bound_to_lift() { not lifts.is_empty() }
  prove if snips.is_empty() and not @is_over() and not @is_bound_to_lift() {
    @heap.hooks.is_empty()
  }

  lifts + snips
}

// What a move adds to the haul of the player who makes it.
pub fn Game.gain(self, move: Move) -> Int {
  match move {
    :lift(id) if @heap.holds(id) => @heap.value(@heap.load(id))
    else => 0
  }
}

// What an allowed move does about its player's snips, if they're rationed and it does anything.
pub fn Game.toll(self, move: Move) -> Toll? {
  stock = try @stock(@turn)
  match move {
    :snip(_) => if stock.snips > 0 { :spent } else { :free }
    :lift(id)
      if stock.snips < stock.ration and @heap.holds(id) and @heap.load(id).size >= big_load =>
        :won_back
    :lift(_) => none
  }
}

// What a move leaves its player with. A snip spends one if they have one, and a lift of three or
// more pieces wins one back, up to their ration.
spec fn Game.snips_after(self, move: Move, stock: Stock) -> Int {
  match move {
    :snip(_) => max(stock.snips - 1, 0)
    :lift(id) if @heap.holds(id) and @heap.load(id).size >= 3 => min(stock.snips + 1, stock.ration)
    :lift(_) => stock.snips
  }
}

// All that a move does. A lift takes its whole load and nothing else, and a snip takes away one
// hook and nothing else. Only the mover's snips can change, and neither a ration nor the
// crane's limit does.
pub spec fn Game.comes_of(self, before: Game, move: Move) -> Bool {
  (mover, other) = (before.turn, before.turn.other())
  before.allows(move)
    and @turn == other
    and @limit == before.limit
    and @heap.haul(mover) == before.heap.haul(mover) + before.gain(move)
    and @heap.haul(other) == before.heap.haul(other)
    and @stock(other) == before.stock(other)
    and match before.stock(mover) {
      none => @stocks is none
      some(was) => @stock(mover) is some(now)
        and now.ration == was.ration
        and now.snips == before.snips_after(move, was)
    }
    and @heap.things_left() < before.heap.things_left()
    and match move {
      :lift(id) => @heap.is_lifted_from(before.heap, before.heap.load(id), mover)
      :snip(hook) => @heap.is_snipped_from(before.heap, hook)
    }
}

// comes_of leaves nothing open, so any two games that come of the same move are the same.
pub proof fn move_has_one_outcome(before: Game, move: Move, a: Game, b: Game) {
  require a.comes_of(before, move) and b.comes_of(before, move)
  claim a == b
}

// Returns false, and changes nothing, if the move is against the rules.
pub fn Game.play(edit self, move: Move) -> Bool {
  spec before = old self
  claim result == before.allows(move)
  claim if result { @comes_of(before, move) } else { identical(self, before) }

  // A hook outlasts a lift just if both of its ends are still in the canal.
  claim if result and move is :lift(_) {
    every hook: Hook {
      @heap.hooks.has(hook)
        == (before.heap.hooks.has(hook) and @heap.holds(hook.from) and @heap.holds(hook.to))
    }
  }

  // No move brings up more than the crane can bear, or takes anything out of a skip.
  claim before.heap.weight_left() - @heap.weight_left() <= before.limit
  claim every id, piece in before.heap.pieces {
    if piece.taken_by is not none { @heap.pieces.get(id) == piece }
  }

  if not @allows(move) { return false }
  if @stocks is some(stocks) and @toll(move) is some(toll) { @stocks = stocks.after(@turn, toll) }
  match move {
    :lift(id) => @heap.lift(id, @turn, @limit)
    :snip(hook) => @heap.snip(hook)
  }

  @turn = @turn.other()
  true
}

// The game as it would be after a move. One that's against the rules leaves it as it is.
pub fn Game.after(self, move: Move) -> Game {
  claim if @allows(move) { result.comes_of(self, move) } else { identical(result, self) }

  var next = self
  _ = next.play(move)
  next
}

// What the trace and the log say of a move's snips is what happens to them.
pub proof fn toll_is_true(before: Game, move: Move, after: Game) {
  require after.comes_of(before, move)
  claim if before.stocks is none { before.toll(move) is none }
  claim if before.stock(before.turn) is some(was) and after.stock(before.turn) is some(now) {
    (before.toll(move) == :spent) == (now.snips == was.snips - 1)
      and (before.toll(move) == :won_back) == (now.snips == was.snips + 1)
      and (before.toll(move) == :free) == (move is :snip(_) and now.snips == was.snips)
  }
}

// Rations never cost anyone a lift, or a snip that they have. Nor do they change what a move does
// to the heap and the hauls.
pub proof fn rations_only_refuse_snips(game: Game, move: Move) {
  spec unlimited = Game { ..game, stocks: none }
  claim if move is :lift(_) or game.stock(game.turn)?.snips != 0 {
    game.allows(move) == unlimited.allows(move)
  }

  claim if game.allows(move) { game.after(move).heap == unlimited.after(move).heap }
}

// A bigger crane makes any lift that a smaller one does, and brings up the very same load.
pub proof fn bigger_crane_lifts_as_much(game: Game, id: Int, limit: Limit) {
  require game.allows(:lift(id)) and limit >= game.limit

  spec bigger = Game { ..game, limit }
  claim bigger.allows(:lift(id)) and bigger.after(:lift(id)).heap == game.after(:lift(id)).heap
}

// Nobody dodges a lift by snipping for nothing.
pub proof fn no_free_wait(before: Game, hook: Hook, after: Game, id: Int) {
  require after.comes_of(before, :snip(hook)) and before.allows(:lift(id))
  claim if before.stock(before.turn) is some(was) {
    after.stock(before.turn) is some(now) and now.snips < was.snips
  }
}

// Every game ends: however it's played, it has at most one move for each piece and each hook.
pub proof fn every_game_ends(games: [Game], moves: [Move]) {
  require games.size == moves.size + 1
  require every at, move in moves { games[at + 1].comes_of(games[at], move) }
  claim moves.size <= games[0].heap.things_left()

  if moves.size > 0 { every_game_ends(games[1..], moves[1..]) }
}

// If only iron lies on top, that stays so, and the game isn't over until all the iron has come up.
pub proof fn all_iron_comes_up(before: Game, move: Move, after: Game) {
  require after.comes_of(before, move) and before.heap.has_only_iron_on_top()
  claim after.heap.has_only_iron_on_top()
  claim if after.is_over() {
    every piece in after.heap.pieces { piece.taken_by is not none or not piece.kind.is_iron }
  }

  if after.heap.pieces.find_last_where(piece => piece.taken_by is none and piece.kind.is_iron)
      is some(top) {
    prove after.heap.can_grip(top)
  }
}

// What's said to be left in the mud for good does stay there.
pub proof fn stranded_piece_stays(before: Game, move: Move, after: Game, id: Int) {
  require after.comes_of(before, move) and before.heap.is_stranded(id)
  claim after.heap.is_stranded(id)
}

// Whose haul is worth more. At the end, that's the winner.
pub fn Game.leader(self) -> Side? {
  claim every side: Side {
    (result == side) == (@heap.haul(side) > @heap.haul(side.other()))
  }

  lead = @heap.haul(:left) - @heap.haul(:right)
  if lead > 0 { :left } else if lead < 0 { :right } else { none }
}
