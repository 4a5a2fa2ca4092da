// The bout that's being played, the move that's being acted out, and the one that's being traced.
import ./picture/motion { Show }
import ./rules/bout { Bout, Setup }
import ./rules/game { Move }

pub var bout = Bout(Setup { heap_number: 1, rival: none, starter: :left })

// A move is made at once, and acted out afterward. Until then the page shows the game as it was.
pub var show: Show? = none
pub var progress = 0.0

// The move that's under the pointer or has the focus.
var hovered: Move? = none

pub live setup = @bout.setup

pub live move_in_hand = if @show is some(show) and not show.is_refusal() {
  some(show.move)
} else {
  none
}

pub live game = if @show is some(show) { show.game } else { @bout.game }
pub live turns = @bout.turns.filter(turn => @move_in_hand is none or turn.before != @game)
pub live takes_input = @move_in_hand is none and not @game.is_over()

// The move that's being traced.
pub live aim = if @takes_input { @hovered } else { @move_in_hand }

pub fn hover(move: Move) { @hovered = move }

pub fn unhover(move: Move) {
  if @hovered == move { @hovered = none }
}

pub fn attempt(move: Move) {
  if not @takes_input { return }
  before = copy @bout.game
  if @bout.play(move) {
    @hovered = none
    act_out(Show(before, move))
  } else if move is :lift(id) and before.heap.obstacle(id) == :too_heavy {
    act_out(Show(before, move))
  }
}

action act_out(next: Show) {
  restart if running

  @show = next
  @progress = 0.0
  if Window.matches_media("(prefers-reduced-motion: reduce)") {
    await sleep(400ms)
  } else {
    start = await Window.next_frame()
    while @progress < 1.0 {
      now = await Window.next_frame()
      @progress = min((now - start) / F64(next.length().ms()), 1.0)
    }
  }

  @show = none
}
