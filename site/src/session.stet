// The bout that's being played, the move that's being acted out, and the one that's being traced.
import browser
import ./picture/motion { Show }
import ./rules/bout { Bout, Setup, Turn }
import ./rules/game { Move }
import ./rules/rival { Rival, Thought }
import ./saving

pub var bout = saving.load()

// A move is made at once, and acted out afterward. Until then the page shows the game as it was.
pub var show: Show? = none
pub var progress = 0.0

// The move that a person last pointed at: with the mouse, with the focus, by a click that didn't
// make it, or by a tap before their turn.
var pointed_at: Move? = none

// The move that a tap or a hint has picked out, which waits to be confirmed.
pub var picked: Move? = none

pub var marks_safe_waits = false

// The move that the rival is about to make.
var announced: Move? = none

// A new bout can be equal to the one that it replaces, and the rival still has to start over.
pub var bouts_started = 0

pub live setup = @bout.setup

live move_in_hand = if @show is some(show) and not show.is_refusal() {
  some(show.move)
} else {
  none
}

pub live game = if @show is some(show) { show.game } else { @bout.game }
pub live turns = @bout.turns.filter(turn => @move_in_hand is none or turn.before != @game)
live is_awaiting_move = @move_in_hand is none and not @game.is_over()
live rival_to_move = if @is_awaiting_move { @setup.rival_on(@game.turn) } else { none }
pub live takes_input = @is_awaiting_move and @rival_to_move is none

// A move can take away what's pointed at, and a removed button never hears that it's been left.
live still_pointed_at = if @pointed_at is some(move) and @game.is_in_canal(move) {
  @pointed_at
} else {
  none
}

// The move that's being traced.
pub live aim = if @takes_input {
  @still_pointed_at else @picked
} else {
  @move_in_hand else @announced
}

// The move that the panel has a button for.
pub live offered = if @picked is some(move) and @aim == move and @game.allows(move) {
  @picked
} else {
  none
}

// What's shown lags behind the bout by just the move that's being acted out.
tested claim if @move_in_hand is some(move) {
  @bout.turns == @turns + [Turn { before: @game, move }]
} else {
  @game == @bout.game and @turns == @bout.turns
}

// A plan never outlasts its turn, or passes from one player to the other.
tested claim @picked is none or @takes_input
tested claim if @announced is some(move) { @rival_to_move is not none and @game.allows(move) }

pub fn toggle_safe_waits() { @marks_safe_waits = not @marks_safe_waits }

pub fn point_at(move: Move) { @pointed_at = move }

pub fn point_away_from(move: Move) {
  if @pointed_at == move { @pointed_at = none }
}

// What's picked out takes over the trace, until something else is pointed at.
pub fn pick(move: Move?) {
  @pointed_at = none
  @picked = move
}

pub fn put_down() { pick(none) }

pub fn start(next: Setup) {
  drop_everything()
  @bout = Bout(next)
  @bouts_started += 1
  saving.save(@bout)
}

pub fn undo() {
  if not @bout.can_undo() { return }
  drop_everything()
  @bout.undo()
  saving.save(@bout)
}

fn drop_everything() {
  act_out.stop()
  @show = none
  @pointed_at = none
  drop_plans()
}

// A move ends every plan for its turn, but the pointer and the focus are still where they were.
fn drop_plans() {
  hint.stop()
  @picked = none
  @announced = none
}

// This is a person's move, which may be refused. pressing.stet decides when a press makes one.
pub fn try_move(move: Move) {
  if @game.allows(move) {
    make(move)
  } else if move is :lift(id) and @game.heap.obstacle(id, @game.limit) == :too_heavy {
    act_out(Show(@game, move))
  }
}

fn make(move: Move) {
  if @aim != move { panic("a move is traced before it's made, whoever makes it") }
  before = copy @bout.game
  if not @bout.play(move) { return }
  saving.save(@bout)
  drop_plans()
  act_out(Show(before, move))
}

// The rival traces its move for a moment first, so that the player can follow it.
task take_rivals_turn {
  run while @rival_to_move is not none
  restart on @bout, @bouts_started

  rival = @rival_to_move else return
  move = await think(rival) else return
  @announced = move
  await sleep(900ms)
  make(move)
}

// A hint is what the strongest rival would play.
pub action hint(may_scroll: Bool = true) {
  skip if running

  claim before Thought.new(_, rival) { rival.is_strongest() }

  if not @takes_input { return }
  pick(await think(:keeper))

  // Enter should now make the move that's traced, and not the one that had the focus. The panel has
  // no button for it if the mouse has already moved on to something else.
  await next_draw()
  button = document.get_element_by_id("confirm")?.as<HTMLElement>() else return
  button.focus(prevent_scroll: not may_scroll)
}

fn think(rival: Rival) -> Move? {
  var thought = Thought(@bout.game, rival)
  while not thought.is_done() {
    await sleep(15ms)
    thought.try_next()
  }

  thought.best
}

fn is_motion_reduced() -> Bool { Window.matches_media("(prefers-reduced-motion: reduce)") }

// How long a move is acted out for. With reduced motion, that's just a pause.
pub fn time_for(acted: Show) -> Duration {
  if is_motion_reduced() { 400ms } else { acted.length() }
}

action act_out(next: Show) {
  restart if running

  @show = next
  @progress = 0.0
  length = time_for(next)
  if is_motion_reduced() {
    await sleep(length)
  } else {
    start = await Window.next_frame()
    while @progress < 1.0 {
      now = await Window.next_frame()
      @progress = min((now - start) / F64(length.ms()), 1.0)
    }
  }

  @show = none
}
