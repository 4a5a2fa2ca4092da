// The canal, drawn on canvases that fit the window.
import browser
import ./picture/backdrop { backdrop }
import ./picture/geometry { Point, blend, height, parked_y, point, width }
import ./picture/painter { paint }
import ./picture/patches { patch }
import ./picture/pen { draw, fresh_pen }
import ./picture/scene { still }
import ./picture/targets { Target, next_toward, targets }
import ./picture/tracing { traced, with_safe_marks }
import ./pressing
import ./session
import ./words

// How wide the picture is, in the page's pixels and in the screen's own.
pub var shown_width = 0
var pixels = 0.0

// Tags and rings are drawn larger in a small picture, so that they can still be read.
live label_scale = if @shown_width < 700 { 1.35 } else { 1.0 }

// How far along the gantry the crane is, and where it's heading.
var crane_x = width / 2.0

live crane_goal = match session.show?.move else session.aim {
  some(:lift(id)) if session.game.heap.can_grip(id) => @at_rest.sprites[id].pose.at.x
  else => @crane_x
}

live at_rest = still(session.game)

live marked = if session.marks_safe_waits and session.takes_input {
  with_safe_marks(@at_rest, session.game)
} else {
  @at_rest
}

live lit = if session.aim is some(move) { traced(@marked, session.game, move) } else { @marked }

live scene = match session.show {
  some(show) => show.frame(session.progress, @crane_x)
  none => @lit.with_magnet(point(@crane_x, parked_y))
}

task drive_crane {
  run while (@crane_goal - @crane_x).abs() > 0.5

  var last_frame = await Window.next_frame()
  loop {
    now = await Window.next_frame()
    @crane_x = blend(@crane_goal, @crane_x, ((last_frame - now) / 90.0).exp())
    last_frame = now
  }
}

fn watch_size(picture: HTMLElement) {
  observer = ResizeObserver(_ => {
    @shown_width = picture.client_width
    @pixels = min(F64(@shown_width) * window.device_pixel_ratio, 2400.0)
  })

  observer.observe(picture)
}

fn canvas_named(id: Str) -> HTMLCanvasElement? {
  document.get_element_by_id(id)?.as<HTMLCanvasElement>()
}

// A browser that resets its graphics gives each canvas back empty.
var canvases_restored = 0

fn watch_resets(canvas: HTMLCanvasElement) {
  canvas.on_contextrestored(_ => @canvases_restored += 1)
}

task paint_backdrop {
  run while @pixels > 0.0
  restart on @pixels, @canvases_restored

  canvas = canvas_named("backdrop") else return
  if fresh_pen(canvas, @pixels) is some(pen) { draw(pen, backdrop()) }
}

task paint_scene {
  run while @pixels > 0.0
  restart on @pixels, @scene, @label_scale, @canvases_restored

  canvas = canvas_named("scene") else return
  if fresh_pen(canvas, @pixels) is some(pen) { paint(pen, @scene, @label_scale) }
}

live all_targets = targets(session.game.heap)

// The trace only ever names a piece or a hook that's in the picture.
tested claim if session.aim is some(move) { @all_targets.any(target => target.move == move) }

// Rings' buttons overlap in a small picture, so each only takes presses within its own patch.
// Markup can't give a style a list of corners.
task share_out_patches {
  restart on @all_targets

  await next_draw()
  rings = @all_targets.filter(target => target.move is :snip(_))
  middles = rings.map(ring => ring.middle)
  for ring in rings {
    corners = patch(ring.middle, middles).map(corner => css_position(corner - ring.middle))
    button = document.element("button#{ring.id}")
    button.style.set_property("--patch", "polygon({corners.join(", ")})")
  }
}

// A place that's this far from a button's middle. A cqw is a hundredth of the picture's width.
fn css_position(offset: Point) -> Text {
  "calc(50% + {100.0 * offset.x / width}cqw) calc(50% + {100.0 * offset.y / width}cqw)"
}

var last_focused: Target? = none

// The arrow keys go on from wherever that has settled, or from where it was if it has gone.
live cursor = match @last_focused {
  some(last) => (@all_targets.first_where(target => target.move == last.move) else last).middle
  none => point(width / 2.0, 0.0)
}

pub fn steer(event: KeyEvent) {
  if event.alt or event.ctrl or event.meta { return }
  direction = match event.key {
    "ArrowLeft" => point(-1.0, 0.0)
    "ArrowRight" => point(1.0, 0.0)
    "ArrowUp" => point(0.0, -1.0)
    "ArrowDown" => point(0.0, 1.0)
    else => return
  }

  event.prevent_default()
  nearest = @all_targets.min_by(target => target.middle.distance_to(@cursor))
  target = next_toward(@all_targets, @cursor, direction) else nearest else return
  Window.focus(target.id)
}

pub view Stage() {
  <div class="stage">
    <div class="picture" on.mount={watch_size(element)}>
      <canvas
        id="backdrop"
        role="img"
        aria-label="A drained canal under a gantry crane"
        on.mount={watch_resets(element)}
      ></canvas>
      <canvas
        id="scene"
        role="presentation"
        on.click={session.put_down()}
        on.mount={watch_resets(element)}
      ></canvas>
      for target in @all_targets { <TargetButton target={target}/> }
    </div>
  </div>
}

// A clear button over each piece and ring makes the canvas work with keys and screen readers too.
view TargetButton(target: Target) {
  // Stet drops a quick second tap if a scroll has brought another button under it. One that would
  // only trace is safe to let through.
  live only_traces = pressing.would_only_trace(target.move)

  <button
    id={target.id}
    class="target plain"
    class.ring={target.move is :snip(_)}
    class.allowed={session.takes_input and session.game.allows(target.move)}
    aria-label={words.order(session.game.heap, target.move)}
    aria-describedby="trace"
    data-allow-double-press={if @only_traces { some("") } else { none }}
    style.left="{100.0 * target.middle.x / width}%"
    style.top="{100.0 * target.middle.y / height}%"
    style.width="{100.0 * target.size.x / width}%"
    style.height="{100.0 * target.size.y / height}%"
    on.pointermove={if not event.touch { session.point_at(target.move) }}
    on.pointerleave={session.point_away_from(target.move)}
    on.focus={
      @last_focused = target
      session.point_at(target.move)
    }
    on.blur={session.point_away_from(target.move)}
    on.click={pressing.click(:target(target.move))}
  ></button>
}
