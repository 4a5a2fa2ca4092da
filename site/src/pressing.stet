// How the press behind a click began. By the time of the click the trace may have changed, if only
// because the press gave its button the focus.
import ./rules/game { Move }
import ./session

// `traced` is the move that was being traced as the press began.
pub type Press { pub readonly traced: Move?, pub readonly is_tap: Bool = false }

var under_way: Press? = none

// Whether the latest pointer to go down was one that taps.
pub var is_tapping = false

// Many a stylus can't hover either.
fn is_tap(event: PointerEvent) -> Bool { event.touch or event.pen }

// The whole page calls these two, since a button can appear under a press that began elsewhere.
pub fn pointer_down(event: PointerEvent) {
  @is_tapping = is_tap(event)
  @under_way = Press { traced: session.aim, is_tap: @is_tapping }
}

pub fn key_down(event: KeyEvent) {
  if event.key is "Enter" | " " and not event.repeat { @under_way = Press { traced: session.aim } }
}

// For a click's handler. A click that had no press, as a screen reader's may not, begins now.
pub fn finish() -> Press { @under_way.take() else Press { traced: session.aim } }
