// The page's sentences about a game.
import ./rules/advice { best_prize, lightened_by, safe_waits, uncovered_by }
import ./rules/bout { Turn }
import ./rules/game { Game, Move }
import ./rules/heap { Heap, Side }
import ./rules/rival { Rival }
import ./rules/scrap { Limit, pounds }
import ./rules/tangle { Hook }

// Against a rival, the page speaks straight to the one person, who has the left bank. Here and
// below, `rival` is none in a game between friends.
fn is_you(rival: Rival?, side: Side) -> Bool { rival is not none and side == :left }

pub fn player(rival: Rival?, side: Side) -> Text {
  if is_you(rival, side) { return "You" }
  if rival is some(opponent) { return opponent.label }
  if side == :left { "Blue" } else { "Red" }
}

fn piece(heap: Heap, id: Int) -> Text { "the {heap.pieces[id].kind.label}" }

fn pieces(heap: Heap, ids: [Int]) -> Text {
  names = ids.map(id => piece(heap, id))
  if names.size < 2 { return names.join("") }
  "{names[..names.size - 1].join(", ")} and {names[names.size - 1]}"
}

// A move as an order, such as "Lift the pram".
pub fn order(heap: Heap, move: Move) -> Text {
  match move {
    :lift(id) => "Lift {piece(heap, id)}"
    :snip(hook) => "Snip {piece(heap, hook.to)} from {piece(heap, hook.from)}"
  }
}

pub fn report(rival: Rival?, turn: Turn) -> Text {
  heap = turn.before.heap
  deed = match turn.move {
    :lift(id) => "lifted {pieces(heap, heap.load(id))} for {pounds(turn.before.gain(turn.move))}"
    :snip(hook) => "snipped {piece(heap, hook.to)} from {piece(heap, hook.from)}"
  }

  note = match turn.before.toll(turn.move) {
    some(:free) => ", with a free snip"
    some(:won_back) => ", and won a snip back"
    some(:spent) | none => ""
  }

  "{player(rival, turn.before.turn)} {deed}{note}."
}

pub fn whose(rival: Rival?, side: Side) -> Text {
  if is_you(rival, side) { "Your" } else { "{player(rival, side)}’s" }
}

pub fn whose_turn(rival: Rival?, side: Side) -> Text { "{whose(rival, side)} turn" }

pub fn outcome(rival: Rival?, game: Game) -> Text {
  winner = game.leader() else return "It’s a draw"
  margin = game.heap.haul(winner) - game.heap.haul(winner.other())
  verb = if is_you(rival, winner) { "win" } else { "wins" }
  "{player(rival, winner)} {verb} by {pounds(margin)}"
}

// Why a move would be refused, if it would.
pub fn refusal(game: Game, move: Move) -> Text? {
  claim if move is :lift(id) { (result is none) == game.heap.can_lift(id, game.limit) }
  claim if game.is_in_canal(move) and not game.is_over() { (result is none) == game.allows(move) }

  match move {
    :lift(id) => refusal_of_lift(game.heap, id, game.limit)
    :snip(_) if game.is_bound_to_lift() =>
      "You can’t snip: you have none left, and there’s a lift to make."
    :snip(_) => none
  }
}

fn refusal_of_lift(heap: Heap, id: Int, limit: Limit) -> Text? {
  claim (result is none) == heap.can_lift(id, limit)

  match try heap.obstacle(id, limit) {
    :gone => "It has already been lifted."
    :not_iron => {
      if heap.is_stranded(id) {
        return "It isn’t iron and hangs from nothing, so it stays in the mud."
      }

      holders = heap.hooks.filter(hook => hook.to == id).map(hook => hook.from)
      "It isn’t iron, so it only comes up on a hook. It hangs from {pieces(heap, holders)}."
    }
    :buried => "It’s buried under {pieces(heap, heap.lying_over(id))}."
    :too_heavy => "That’s {heap.weight(heap.load(id)) - limit} kg more than the crane can bear."
  }
}

pub type Tone = good | risky | refused
pub data Remark { text: Text, tone: Tone? = none }

// How things stand for the player to move.
pub fn survey(game: Game) -> List<Remark> {
  var remarks = List<Remark>()
  if best_prize(game) is some(prize) {
    remarks.push(Remark {
      text: "Lifting {piece(game.heap, prize.id)} would bring in {pounds(prize.value)}.",
      tone: :good,
    })
  }

  if game.is_bound_to_lift() {
    return remarks + [Remark { text: "You’re out of snips, so you have to lift.", tone: :risky }]
  }

  if game.is_out_of_snips() {
    remarks.push(Remark { text: "You’re out of snips and can’t lift, so your snip is free." })
  }

  (safe, hooks) = (safe_waits(game).size, game.heap.hooks.size)
  remarks.push(match safe {
    0 if hooks == 0 => Remark { text: "No hooks are left, so you have to lift.", tone: :risky }
    0 => Remark { text: "There’s no safe wait: every snip leaves a prize.", tone: :risky }
    else => Remark { text: "Safe waits: {safe} of {hooks.with_noun("hook", "hooks")}." }
  })

  remarks
}

// What would come of a move.
pub fn forecast(rival: Rival?, game: Game, move: Move) -> List<Remark> {
  if refusal(game, move) is some(text) { return [Remark { text, tone: :refused }] }
  next = game.after(move)
  effects = match move {
    :lift(_) => effects_of_lift(game, move)
    :snip(hook) => effects_of_snip(game, hook)
  }

  (effects + effects_on_snips(rival, game, move, next)).map(text => Remark { text })
    + [reply(rival, next, is_a_wait: move is :snip(_))]
}

fn effects_on_snips(rival: Rival?, game: Game, move: Move, next: Game) -> List<Text> {
  var effects = List<Text>()
  if game.toll(move) is some(toll) and next.stock(game.turn) is some(stock) {
    effects.push(match toll {
      :spent => "Spends a snip, leaving {stock.snips} of {stock.ration}."
      :won_back => "Wins a snip back, leaving {stock.snips} of {stock.ration}."
      :free => "This snip is free, as there are none left and nothing can be lifted."
    })
  }

  if next.is_bound_to_lift() {
    effects.push("{player(rival, next.turn)} would be out of snips, and would have to lift.")
  }

  effects
}

fn effects_of_lift(game: Game, lift: Move) -> List<Text> {
  uncovered = uncovered_by(game, lift)
  if uncovered.is_empty() { [] } else { ["Uncovers {pieces(game.heap, uncovered)}."] }
}

fn effects_of_snip(game: Game, hook: Hook) -> List<Text> {
  var effects = lightened_by(game, hook)
    .map(load => "Lightens {piece(game.heap, load.id)}’s load from {load.was} to {load.now} kg.")
  if game.after(:snip(hook)).heap.is_stranded(hook.to) {
    effects.push("Leaves {piece(game.heap, hook.to)} in the mud for good.")
  }

  effects
}

fn reply(rival: Rival?, next: Game, is_a_wait: Bool = false) -> Remark {
  if next.is_over() { return Remark { text: "Ends the game." } }
  other = player(rival, next.turn)
  if best_prize(next) is some(prize) {
    return Remark {
      text: "{other} could then lift {piece(next.heap, prize.id)} for {pounds(prize.value)}.",
      tone: :risky,
    }
  }

  opening = if is_a_wait { "A safe wait. " } else { "" }
  Remark { text: "{opening}{other} would have no prize to lift.", tone: :good }
}
