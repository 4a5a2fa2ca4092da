// What a press does, whether it's the mouse's, a finger's, or Enter or Space. A press only makes a
// move that was already traced when it began, and still is. Any other press on a move traces it.
import ./rules/game { Move }
import ./session

// `traced` is the move that was being traced as the press began. By the time of its click the trace
// may have changed, if only because the press gave its button the focus.
data Press { traced: Move?, is_tap: Bool = false }

var latest = Press { traced: none }

// A press is good for one click. Otherwise a later click that had no press would take it for its
// own.
var is_used_up = true

fn begin(is_tap: Bool = false) {
  @latest = Press { traced: session.aim, is_tap }
  @is_used_up = false
}

// A click that had no press, as a screen reader's may not, counts as one that begins now.
fn use_up_press() -> Press {
  if @is_used_up { return Press { traced: session.aim } }
  @is_used_up = true
  @latest
}

// Many a stylus can't hover, any more than a finger can.
fn is_tap(event: PointerEvent) -> Bool { event.touch or event.pen }

// The whole page calls these two, since a button can appear under a press that began elsewhere.
pub fn pointer_down(event: PointerEvent) { begin(is_tap: is_tap(event)) }

pub fn key_down(event: KeyEvent) {
  if event.repeat or event.key is not "Enter" | " " { return }
  begin()

  // A hint's button takes the focus with it when it goes, and comes back without it. So while no
  // control has the focus, Enter stands for a click on that button.
  if event.key == "Enter" and event.target_is_self { click(:offer) }
}

// A piece or a ring in the picture, the panel's "Lift it" or "Snip it", or Hint.
pub type Button = target(Move) | offer | hint

pub fn click(button: Button) {
  press = use_up_press()
  match button {
    :target(move) if press.is_tap => tap(move, press)
    :target(move) => attempt(move, press)
    :offer => if session.offered is some(move) { attempt(move, press) }

    // A tap mustn't scroll the page, since the picture would move.
    :hint => session.hint(may_scroll: not press.is_tap)
  }
}

// The mouse and the focus can be on different things, so the pressed move may not be the traced
// one.
fn attempt(move: Move, press: Press) {
  if not session.takes_input { return }
  if session.aim != move {
    session.point_at(move)
  } else if press.traced == move {
    session.try_move(move)
  }
}

// A finger can't hover, so its first tap picks a move out and its second makes it. A tap that comes
// before a person's turn only points.
fn tap(move: Move, press: Press) {
  if not session.takes_input {
    session.point_at(move)
    return
  }

  is_second_tap = session.picked == move
  session.pick(move)
  if is_second_tap { attempt(move, press) }
}

// Whether the person is tapping, and their tap on this move couldn't make it, as another is picked.
pub fn would_only_trace(move: Move) -> Bool {
  @latest.is_tap and session.picked is some(other) and other != move
}
