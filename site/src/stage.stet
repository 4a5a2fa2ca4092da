// The canal, drawn on canvases that fit the window.
import browser
import ./picture/backdrop { backdrop }
import ./picture/painter { paint }
import ./picture/scene { still }
import ./rules/dealing { deal }
import ./picture/pen { draw, fresh_pen }

// How wide the picture is, in the screen's own pixels.
var pixels = 0.0

live scene = still(deal(1))

fn watch_size(picture: HTMLElement) {
  ResizeObserver(_ => @pixels = min(F64(picture.client_width) * window.device_pixel_ratio, 2400.0))
    .observe(picture)
}

fn canvas_named(id: Str) -> HTMLCanvasElement? {
  document.get_element_by_id(id)?.as<HTMLCanvasElement>()
}

task paint_backdrop {
  run while @pixels > 0.0
  restart on @pixels

  canvas = canvas_named("backdrop") else return
  if fresh_pen(canvas, @pixels) is some(pen) { draw(pen, backdrop()) }
}

task paint_scene {
  run while @pixels > 0.0
  restart on @pixels, @scene

  canvas = canvas_named("scene") else return
  if fresh_pen(canvas, @pixels) is some(pen) { paint(pen, @scene) }
}

pub view Stage() {
  <div class="stage">
    <div class="picture" on.mount={watch_size(element)}>
      <canvas id="backdrop" role="img" aria-label="A drained canal under a gantry crane"></canvas>
      <canvas id="scene" aria-hidden="true"></canvas>
    </div>
  </div>
}
