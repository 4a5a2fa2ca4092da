// Keeps the picture's two canvases painted.
import browser
import ../picture/backdrop { backdrop }
import ../picture/painter { paint }
import ../picture/pen { draw, fresh_pen }
import ../picture/scene { Scene }
import ../session
import ./scenery
import ./sizing

// The backdrop has a canvas of its own, so that it isn't painted again for every frame.
type Layer = backdrop | scene(Scene, label_scale: F64)

pub view Canvases() {
  <Canvas
    layer={:backdrop}
    id="backdrop"
    role="img"
    aria-label="A drained canal under a gantry crane"
  />
  <Canvas
    layer={:scene(scenery.scene, sizing.label_scale)}
    id="scene"
    role="presentation"
    on.click={session.put_down()}
  />
}

view Canvas(layer: Layer, ...canvas) {
  var surface: HTMLCanvasElement? = none

  // A browser that resets its graphics gives the canvas back empty.
  var resets = 0

  task keep_painted {
    run while sizing.pixels > 0.0
    restart on layer, sizing.pixels, @surface, @resets

    pen = fresh_pen(@surface else return, sizing.pixels) else return
    match layer {
      :backdrop => draw(pen, backdrop())
      :scene(scene, label_scale) => paint(pen, scene, label_scale)
    }
  }

  <canvas
    ...
    on.mount={
      @surface = element
      element.on_contextrestored(_ => @resets += 1)
    }
  ></canvas>
}
