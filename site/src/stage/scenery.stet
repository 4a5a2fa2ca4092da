// Works out what's in the picture now: the scene to paint, and the places that can be pointed at.
import ../picture/geometry { parked_y, point }
import ../picture/scene { still }
import ../picture/targets { targets }
import ../picture/tracing { traced, with_safe_marks }
import ../session
import ./crane

live at_rest = still(session.game)

live marked = if session.marks_safe_waits and session.takes_input {
  with_safe_marks(@at_rest, session.game)
} else {
  @at_rest
}

live lit = if session.aim is some(move) { traced(@marked, session.game, move) } else { @marked }

pub live scene = match session.show {
  some(show) => show.frame(session.progress, crane.x)
  none => @lit.with_magnet(point(crane.x, parked_y))
}

pub live all_targets = targets(session.game.heap)

// The trace only ever names a piece or a hook that's in the picture.
tested claim if session.aim is some(move) { @all_targets.any(target => target.move == move) }
