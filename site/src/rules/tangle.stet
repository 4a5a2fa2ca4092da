// Follows hooks from one piece of scrap to the next. Pieces are known here only by their numbers.

// A hook pulls one way: when `from` goes up, `to` goes with it.
pub data Hook { from: Int, to: Int }

// Everything that comes up with `start`. Each piece is listed after one that it hangs from.
pub fn reachable(hooks: [Hook], start: Int) -> List<Int> {
  claim terminates
  claim is_all_that_hangs(hooks, start, result)

  // Nothing is counted twice, even where the hooks form a loop.
  claim has_no_repeats(result)

  var found: List<Int> = [start], unfollowed: List<Hook> = hooks
  loop {
    invariant every hook in hooks { unfollowed.has(hook) or found.has(hook.to) }
    invariant every hook in unfollowed { hooks.has(hook) }
    decreases unfollowed.size

    next = unfollowed.find_where(hook => found.has(hook.from)) else return found
    piece = unfollowed.remove(next).to
    if not found.has(piece) { found.push(piece) }
  }
}

// Nothing that's hooked on is left behind, and nothing comes up unless it hangs from something
// that's already coming.
pub spec fn is_all_that_hangs(hooks: [Hook], start: Int, pieces: [Int]) -> Bool {
  pieces.first() == start
    and (every hook in hooks { not pieces.has(hook.from) or pieces.has(hook.to) })
    and (every at in 1..pieces.size { hangs_from_earlier(hooks, pieces, at) })
}

pub spec fn has_no_repeats(pieces: [Int]) -> Bool {
  every later in 0..pieces.size {
    every earlier in 0..later { pieces[earlier] != pieces[later] }
  }
}

spec fn hangs_from_earlier(hooks: [Hook], pieces: [Int], at: Int) -> Bool {
  require 0 <= at < pieces.size

  any earlier in 0..at { hooks.has(Hook { from: pieces[earlier], to: pieces[at] }) }
}

// However long a chain of hooks is, its far end comes up with its near end.
pub proof fn whole_chain_comes_up(hooks: [Hook], chain: [Int]) {
  require chain.size > 0
  require every at in 1..chain.size { hooks.has(Hook { from: chain[at - 1], to: chain[at] }) }
  claim every at in 0..chain.size { reachable(hooks, chain[0]).has(chain[at]) }
}

// Taking hooks away never adds a piece to a load.
pub proof fn fewer_hooks_reach_less(
  hooks: [Hook],
  load: [Int],
  fewer: [Hook],
  part: [Int],
  start: Int,
) {
  require every hook in fewer { hooks.has(hook) }
  require is_all_that_hangs(hooks, start, load) and is_all_that_hangs(fewer, start, part)
  claim every at in 0..part.size { load.has(part[at]) }
}
