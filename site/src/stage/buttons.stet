// A clear button over each piece and ring makes the canvas work with keys and screen readers too.
import browser
import ../picture/geometry { Point, height, width }
import ../picture/patches { patch }
import ../picture/targets { Target }
import ../pressing
import ../session
import ../words
import ./scenery
import ./steering

pub view TargetButtons() {
  for target in scenery.all_targets { <TargetButton target={target}/> }
}

view TargetButton(target: Target) {
  // Stet drops a quick second tap if a scroll has brought another button under it. One that would
  // only trace is safe to let through.
  live only_traces = pressing.would_only_trace(target.move)

  <button
    id={target.id}
    class="target plain"
    class.ring={target.move is :snip(_)}
    class.allowed={session.takes_input and session.game.allows(target.move)}
    aria-label={words.order(session.game.heap, target.move)}
    aria-describedby="trace"
    data-allow-double-press={if @only_traces { some("") } else { none }}
    style.left="{100.0 * target.middle.x / width}%"
    style.top="{100.0 * target.middle.y / height}%"
    style.width="{100.0 * target.size.x / width}%"
    style.height="{100.0 * target.size.y / height}%"
    on.pointermove={if not event.touch { session.point_at(target.move) }}
    on.pointerleave={session.point_away_from(target.move)}
    on.focus={
      steering.note_focus(target)
      session.point_at(target.move)
    }
    on.blur={session.point_away_from(target.move)}
    on.click={pressing.click(:target(target.move))}
  ></button>
}

// Rings' buttons overlap in a small picture, so each only takes presses within its own patch.
// Markup can't give a style a list of corners.
task share_out_patches {
  restart on scenery.all_targets

  await next_draw()
  rings = scenery.all_targets.filter(target => target.move is :snip(_))
  middles = rings.map(ring => ring.middle)
  for ring in rings {
    corners = patch(ring.middle, middles).map(corner => css_position(corner - ring.middle))
    button = document.element("button#{ring.id}")
    button.style.set_property("--patch", "polygon({corners.join(", ")})")
  }
}

// A place that's this far from a button's middle. A cqw is a hundredth of the picture's width.
fn css_position(offset: Point) -> Text {
  "calc(50% + {100.0 * offset.x / width}cqw) calc(50% + {100.0 * offset.y / width}cqw)"
}
