// Paints a scene.
import browser
import ../rules/heap { Side }
import ../rules/scrap { prize_value }
import ./artwork { artwork }
import ./chains { Curve, ring_radius }
import ./flourishes { paint_flourish }
import ./geometry { point }
import ./layout { tag_at }
import ./machinery { paint_crane, paint_skip, paint_stock }
import ./pen { Pen, fill, line, placed, text_width, write }
import ./scene { Chain, Scene, Sprite }
import ./shapes { Color, Shape, circle, good, ink, mix, oval, paper, plate, risky }

const gloom: Color = 0x1f2e35
const chain_color: Color = 0xd9cdb4
const barred_color: Color = 0x8695a0

pub fn paint(pen: Pen, scene: Scene, label_scale: F64) {
  // What's lit up goes in front.
  for is_lit in [false, true] {
    for id, sprite in scene.sprites {
      if (sprite.glow is not none) == is_lit { paint_sprite(pen, sprite, is_mirrored: id % 3 == 1) }
    }
  }

  paint_tangle(pen, scene, label_scale)
  for side in Side.all {
    paint_skip(pen, side)
    if scene.stocks is some(stocks) { paint_stock(pen, side, stocks.of(side)) }
  }

  paint_crane(pen, scene.crane)
  if scene.flourish is some(flourish) { paint_flourish(pen, flourish) }
}

// Tags go over the chains so that they can be read, and rings over both so that they can be found.
fn paint_tangle(pen: Pen, scene: Scene, label_scale: F64) {
  is_tracing = scene.sprites.any(sprite => sprite.glow is not none)
  plain = if is_tracing { mix(chain_color, gloom, 0.45) } else { chain_color }
  for chain in scene.chains {
    pen.global_alpha = chain.opacity
    paint_chain(pen, scene.curve_of(chain), chain.color else plain)
  }

  pen.global_alpha = 1
  for sprite in scene.sprites {
    if sprite.has_tag {
      placed(pen, tag_at(sprite.pose), scale: label_scale, () => paint_tag(pen, sprite))
    }
  }

  for chain in scene.chains {
    if not chain.has_ring { continue }
    curve = scene.curve_of(chain)
    placed(
      pen,
      curve.ring,
      angle: curve.heading(0.5),
      scale: label_scale,
      () => paint_ring(pen, chain, plain),
    )
  }
}

fn paint_sprite(pen: Pen, sprite: Sprite, is_mirrored: Bool = false) {
  shapes = artwork(sprite.kind)
  shade = if sprite.glow is none { 0.45 * sprite.shade } else { 0.0 }
  placed(pen, sprite.pose.at, angle: sprite.pose.angle, scale: sprite.pose.scale, () => {
    if is_mirrored { pen.scale(-1, 1) }
    if sprite.glow is some(glow) { outline(pen, shapes, glow, 10.0) }
    outline(pen, shapes, ink, 4.0)
    for shape in shapes {
      match shape {
        :fill(color, path) | :wash(color, _, _, _, path) =>
          fill(pen, mix(color, gloom, shade), path)
        :line(color, width, path) => line(pen, mix(color, gloom, shade), width, path)
      }
    }
  })
}

// Fine lines, such as spokes, are details and get no outline.
fn outline(pen: Pen, shapes: [Shape], color: Color, thickness: F64) {
  for shape in shapes {
    match shape {
      :fill(_, path) => line(pen, color, thickness, path)
      :line(_, width, path) if width >= 2.0 => line(pen, color, width + thickness, path)
      else => continue
    }
  }
}

fn paint_tag(pen: Pen, sprite: Sprite) {
  tag = sprite.tag()
  value_width = text_width(pen, tag.value, 17)
  weight_width = text_width(pen, tag.weight, 13)
  (background, weight_color) = if tag.is_pale { (paper, 0x4b545c) } else { (ink, 0xa3b0b8) }
  fill(pen, background, plate(0.0, 0.0, value_width + weight_width + 16.0, 23.0, 6.0))
  color = value_color(sprite.kind.value, tag.is_pale)
  write(pen, tag.value, point(-weight_width / 2.0 - 3.0, 1.0), 17, color)
  write(pen, tag.weight, point(value_width / 2.0 + 3.0, 1.5), 13, weight_color)
}

// Prizes are gold, and rubbish is red.
fn value_color(value: Int, is_on_pale: Bool) -> Color {
  if value >= prize_value {
    return if is_on_pale { 0x9a5b00 } else { 0xffd166 }
  }

  if value < 0 { 0xff8f80 } else if is_on_pale { ink } else { 0xdfe6ea }
}

fn paint_chain(pen: Pen, curve: Curve, color: Color) {
  length = curve.from.distance_to(curve.ring) + curve.ring.distance_to(curve.to)
  count = (length / 9.0).to_int_clamped(2, 60)
  for link in 0..count {
    share = F64(link) / F64(count)
    path = if link % 2 == 0 { oval(0.0, 0.0, 6.0, 3.4) } else { "M-5 0 H5" }
    placed(pen, curve.at(share), angle: curve.heading(share), () => wire(pen, color, 2.2, path))
  }

  hook = "M-4 0 H4 a7 7 0 1 1 -5 12"
  placed(pen, curve.to, angle: curve.heading(1.0), () => wire(pen, color, 3.4, hook))
}

fn wire(pen: Pen, color: Color, width: F64, path: Str) {
  line(pen, ink, width + 3.0, path)
  line(pen, color, width, path)
}

// The ring's arrow points to the piece that hangs.
fn paint_ring(pen: Pen, chain: Chain, plain: Color) {
  arrow = "M-6 0 H6 M1 -5.5 L6.5 0 L1 5.5"

  // A barred ring is hollow, so that it still looks barred in a trace's colors.
  if chain.is_barred {
    fill(pen, ink, circle(0.0, 0.0, ring_radius + 1.5))
    line(pen, chain.color else barred_color, 2.0, circle(0.0, 0.0, ring_radius - 1.0) + arrow)
    return
  }

  color = chain.color else match chain.mark {
    some(:safe) => good
    some(:unsafe) => risky
    none => plain
  }

  // A second circle tells the safe ones apart without relying on their color.
  if chain.mark == :safe { wire(pen, good, 2.5, circle(0.0, 0.0, ring_radius + 4.0)) }
  fill(pen, ink, circle(0.0, 0.0, ring_radius + 1.5))
  fill(pen, color, circle(0.0, 0.0, ring_radius - 1.0))
  line(pen, ink, 3.0, arrow)
}
