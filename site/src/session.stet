// The bout that's being played, and the move that the player is looking at.
import ./rules/bout { Bout, Setup }
import ./rules/game { Move }

pub var bout = Bout(Setup { heap_number: 1, rival: none, starter: :left })

// The move that's under the pointer or has the focus.
var hovered: Move? = none

pub live setup = @bout.setup
pub live game = @bout.game
pub live takes_input = not @game.is_over()

// The move that's being traced.
pub live aim = if @takes_input { @hovered } else { none }

pub fn hover(move: Move) { @hovered = move }

pub fn unhover(move: Move) {
  if @hovered == move { @hovered = none }
}

pub fn attempt(move: Move) {
  if @takes_input and @bout.play(move) { @hovered = none }
}
