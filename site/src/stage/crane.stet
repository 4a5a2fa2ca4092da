// Drives the crane along the gantry, to stand over the piece that's traced or being lifted.
import ../picture/geometry { blend, width }
import ../picture/layout { poses }
import ../session

// How far along the gantry the crane is, and where it's heading.
pub var x = width / 2.0

live goal = match session.show?.move else session.aim {
  some(:lift(id)) if session.game.heap.can_grip(id) => poses(session.game.heap)[id].at.x
  else => @x
}

task drive {
  run while (@goal - @x).abs() > 0.5

  var last_frame = await Window.next_frame()
  loop {
    now = await Window.next_frame()
    @x = blend(@goal, @x, ((last_frame - now) / 90.0).exp())
    last_frame = now
  }
}
