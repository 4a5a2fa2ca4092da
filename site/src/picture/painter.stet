// Paints a scene.
import browser
import ./artwork { artwork }
import ./pen { Pen, fill, line }
import ./scene { Scene, Sprite }
import ./shapes { Color, Shape, ink, mix }

const gloom: Color = 0x1f2e35

pub fn paint(pen: Pen, scene: Scene) {
  for sprite in scene.sprites { paint_sprite(pen, sprite) }
}

fn paint_sprite(pen: Pen, sprite: Sprite) {
  shapes = artwork(sprite.kind)
  shade = if sprite.is_buried { 0.5 } else { 0.0 }
  pen.save()
  pen.translate(sprite.pose.at.x, sprite.pose.at.y)
  pen.rotate(sprite.pose.angle)
  pen.scale(sprite.pose.scale, sprite.pose.scale)
  outline(pen, shapes, ink, 4.0)
  for shape in shapes {
    match shape {
      :fill(color, path) | :wash(color, _, _, _, path) => fill(pen, mix(color, gloom, shade), path)
      :line(color, width, path) => line(pen, mix(color, gloom, shade), width, path)
    }
  }

  pen.restore()
}

// Fine lines, such as spokes, are details and get no outline.
fn outline(pen: Pen, shapes: [Shape], color: Color, thickness: F64) {
  for shape in shapes {
    match shape {
      :fill(_, path) => line(pen, color, thickness, path)
      :line(_, width, path) if width >= 2.0 => line(pen, color, width + thickness, path)
      else => continue
    }
  }
}
