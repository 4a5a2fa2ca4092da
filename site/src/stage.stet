// The canal, drawn on canvases that fit the window.
import browser
import ./picture/backdrop { backdrop }
import ./picture/geometry { height, width }
import ./picture/painter { paint }
import ./picture/scene { still }
import ./picture/pen { draw, fresh_pen }
import ./picture/targets { Target, targets }
import ./session
import ./words

// How wide the picture is, in the screen's own pixels.
var pixels = 0.0

live scene = still(session.game.heap)

fn watch_size(picture: HTMLElement) {
  ResizeObserver(_ => @pixels = min(F64(picture.client_width) * window.device_pixel_ratio, 2400.0))
    .observe(picture)
}

fn canvas_named(id: Str) -> HTMLCanvasElement? {
  document.get_element_by_id(id)?.as<HTMLCanvasElement>()
}

task paint_backdrop {
  run while @pixels > 0.0
  restart on @pixels

  canvas = canvas_named("backdrop") else return
  if fresh_pen(canvas, @pixels) is some(pen) { draw(pen, backdrop()) }
}

task paint_scene {
  run while @pixels > 0.0
  restart on @pixels, @scene

  canvas = canvas_named("scene") else return
  if fresh_pen(canvas, @pixels) is some(pen) { paint(pen, @scene) }
}

pub view Stage() {
  <div class="stage">
    <div class="picture" on.mount={watch_size(element)}>
      <canvas id="backdrop" role="img" aria-label="A drained canal under a gantry crane"></canvas>
      <canvas id="scene" aria-hidden="true"></canvas>
      for target in targets(session.game.heap) { <TargetButton target={target}/> }
    </div>
  </div>
}

// A clear button over each piece and ring makes the canvas work with keys and screen readers too.
view TargetButton(target: Target) {
  live corner = target.middle - target.size / 2.0

  <button
    class="target plain"
    class.ring={target.move is :snip(_)}
    class.allowed={session.takes_input and session.game.allows(target.move)}
    aria-label={words.order(session.game.heap, target.move)}
    style.left="{100.0 * @corner.x / width}%"
    style.top="{100.0 * @corner.y / height}%"
    style.width="{100.0 * target.size.x / width}%"
    style.height="{100.0 * target.size.y / height}%"
    on.pointermove={session.hover(target.move)}
    on.pointerleave={session.unhover(target.move)}
    on.focus={session.hover(target.move)}
    on.blur={session.unhover(target.move)}
    on.click={session.attempt(target.move)}
  ></button>
}
