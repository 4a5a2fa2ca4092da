// Puts shapes on a canvas.
import browser
import ./geometry { Point }
import ./shapes { Color, Shape }

pub type Pen = CanvasRenderingContext2D

// Wipes the canvas, and gives a pen that draws in the picture's units at this many pixels across.
pub fn fresh_pen(canvas: HTMLCanvasElement, pixels: F64) -> Pen? {
  scale = pixels / geometry.width
  across = pixels.round().to_int_clamped(1, 4096)
  if canvas.width != across {
    canvas.width = across
    canvas.height = (geometry.height * scale).round().to_int_clamped(1, 4096)
  }

  pen = try canvas.get_context("2d")
  pen.set_transform(scale, 0, 0, scale, 0, 0)
  pen.clear_rect(0, 0, geometry.width, geometry.height)
  pen.line_cap = :round
  pen.line_join = :round
  pen
}

pub fn css_color(color: Color) -> Text { "#{color.hex(6)}" }

pub fn fill(pen: Pen, color: Color, path: Str) {
  pen.fill_style = css_color(color)
  pen.fill(Path2D(path), :nonzero)
}

pub fn line(pen: Pen, color: Color, width: F64, path: Str) {
  pen.stroke_style = css_color(color)
  pen.line_width = width
  pen.stroke(Path2D(path))
}

pub fn draw(pen: Pen, shapes: [Shape]) {
  for shape in shapes {
    match shape {
      :fill(color, path) => fill(pen, color, path)
      :line(color, width, path) => line(pen, color, width, path)
      :wash(top, bottom, from_y, to_y, path) => {
        gradient = pen.create_linear_gradient(0, from_y, 0, to_y)
        gradient.add_color_stop(0, css_color(top))
        gradient.add_color_stop(1, css_color(bottom))
        pen.fill_style = gradient
        pen.fill(Path2D(path), :nonzero)
      }
    }
  }
}

// Runs `paint` with the origin moved and turned.
pub fn placed(pen: Pen, at: Point, paint: fn(), angle: F64 = 0.0, scale: F64 = 1.0) {
  pen.save()
  pen.translate(at.x, at.y)
  pen.rotate(angle)
  pen.scale(scale, scale)
  paint()
  pen.restore()
}

fn font(size: Int) -> Text { "700 {size}px system-ui, sans-serif" }

pub fn text_width(pen: Pen, text: Str, size: Int) -> F64 {
  pen.font = font(size)
  pen.measure_text(text).width
}

// Writes bold text that's centred on `at`.
pub fn write(pen: Pen, text: Str, at: Point, size: Int, color: Color) {
  pen.font = font(size)
  pen.text_align = :center
  pen.text_baseline = :middle
  pen.fill_style = css_color(color)
  pen.fill_text(text, at.x, at.y)
}
