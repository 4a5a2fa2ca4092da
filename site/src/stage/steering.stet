// The arrow keys move the focus among the pieces and rings.
import ../picture/geometry { point, width }
import ../picture/targets { Target, next_toward }
import ./scenery

var last_focused: Target? = none

// The arrow keys go on from wherever that has settled, or from where it was if it has gone.
live cursor = match @last_focused {
  some(last) =>
    (scenery.all_targets.first_where(target => target.move == last.move) else last).middle
  none => point(width / 2.0, 0.0)
}

pub fn note_focus(target: Target) { @last_focused = target }

pub fn steer(event: KeyEvent) {
  if event.alt or event.ctrl or event.meta { return }
  direction = match event.key {
    "ArrowLeft" => point(-1.0, 0.0)
    "ArrowRight" => point(1.0, 0.0)
    "ArrowUp" => point(0.0, -1.0)
    "ArrowDown" => point(0.0, 1.0)
    else => return
  }

  event.prevent_default()
  nearest = scenery.all_targets.min_by(target => target.middle.distance_to(@cursor))
  target = next_toward(scenery.all_targets, @cursor, direction) else nearest else return
  Window.focus(target.id)
}
