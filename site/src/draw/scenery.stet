// The buildings, trees and boats. Each is drawn in its own units, standing on the origin.
import gpu
import graphics { RenderPass }
import shading {
  Quad, Rgb, Rgba, Vec2, black, direction, fract, sin, srgb, step, transparent, vec2,
}
import ../island/shore { Prop }
import ./sight { Sight, block, circle, ellipse, layer }

const plaster = srgb(0xeadcc0)
const stone = srgb(0xc9c2c8)
const timber = srgb(0x54342c)
const tiles = srgb(0xc4563c)
const slate = srgb(0x4c5c90)
const lamplight = srgb(0xffb840)
const dark_leaves = srgb(0x1f5c48)
const light_leaves = srgb(0x4c8438)

pub fn draw(edit pass: RenderPass, props: gpu.Buffer<Prop>, sight: Sight) {
  pass.draw_quads(
    props,
    :premultiplied,
    prop => Quad.square(prop.at - vec2(0, prop.size * 0.8), prop.size * 1.15),
    (pixel, prop) => paint_prop((pixel.position_2d() - prop.at) / prop.size, prop, sight),
  )
}

fn paint_prop(at: Vec2, prop: Prop, sight: Sight) -> Rgba {
  blur = sight.pixel / prop.size
  var paint = transparent
  layer(edit paint, ellipse(at, 0.15, 0, 0.7, 0.2), blur + 0.1, black, opacity: 0.4)
  match prop.kind {
    :tree => paint_tree(edit paint, at, prop.variety, sight, blur)
    :cottage => paint_cottage(edit paint, at, prop.variety, blur)
    :windmill => paint_windmill(edit paint, at, sight.time * 0.6 + prop.variety, blur)
    :castle => paint_castle(edit paint, at, sight.time, blur)
    :boat =>
      paint_boat(edit paint, at.rotate(direction(sin(sight.time + prop.variety * 9) * 0.07)), blur)
  }

  paint
}

// A roof that's widest at `eaves`, and comes to a point at `ridge`.
fn gable(at: Vec2, x: F32, eaves: F32, ridge: F32, half_width: F32) -> F32 {
  max(((at.x - x).abs() - half_width * (at.y - ridge) / (eaves - ridge)) * 0.8, at.y - eaves)
}

fn paint_tree(edit paint: Rgba, at: Vec2, variety: F32, sight: Sight, blur: F32) {
  swayed = at + vec2(at.y * (sin(sight.time * 1.3 + variety * 20) * 0.05 + sight.storm * 0.45), 0)
  leaves = dark_leaves.mix(light_leaves, variety)
  layer(edit paint, block(at, 0, -0.2, 0.07, 0.22), blur, timber)
  layer(edit paint, circle(vec2(swayed.x.abs(), swayed.y), 0.22, -0.56, 0.36), blur, leaves * 0.55)
  layer(edit paint, circle(swayed, -0.03, -0.8, 0.42), blur, leaves)
  layer(edit paint, circle(swayed, -0.14, -0.92, 0.23), blur, leaves * 1.7)
}

fn paint_cottage(edit paint: Rgba, at: Vec2, variety: F32, blur: F32) {
  roof = if variety < 0.25 { slate } else { tiles * (0.5 + variety * 0.7) }
  layer(edit paint, block(at, 0, -0.25, 0.46, 0.27), blur, plaster * (0.95 + at.y * 0.5))
  layer(edit paint, block(at, -0.2, -0.14, 0.08, 0.16), blur, timber)
  layer(edit paint, block(at, 0.18, -0.25, 0.12, 0.11), blur, timber)
  layer(edit paint, block(at, 0.18, -0.25, 0.09, 0.08), blur, lamplight)
  layer(edit paint, block(at, 0.22, -1, 0.06, 0.14), blur, stone * 0.6)
  courses = 1 - at.x * 0.4 - step(0.8, fract(at.y * 8)) * 0.15
  layer(edit paint, max(gable(at, 0, -0.46, -1.8, 0.58), -0.98 - at.y), blur, roof * courses)
}

fn paint_windmill(edit paint: Rgba, at: Vec2, turn: F32, blur: F32) {
  layer(edit paint, max(gable(at, 0, 0.03, -2.4, 0.34), -0.95 - at.y), blur, plaster * (0.7 - at.x))
  layer(edit paint, block(at, 0, -0.1, 0.07, 0.13), blur, timber)
  layer(edit paint, gable(at, 0, -0.9, -1.3, 0.3), blur, tiles)

  // Folding the plane twice turns one sail into four.
  spun = (at - vec2(0, -1)).rotate(direction(-turn))
  quarter = if spun.x.abs() > spun.y.abs() { spun } else { spun.perpendicular() }
  sail = if quarter.x > 0 { quarter } else { quarter * -1 }
  layer(edit paint, block(sail, 0.5, 0.08, 0.3, 0.09), blur, plaster * 1.15)
  layer(edit paint, block(sail, 0.4, 0, 0.42, 0.022), blur, timber)
}

fn paint_castle(edit paint: Rgba, at: Vec2, time: F32, blur: F32) {
  half = vec2(at.x.abs(), at.y)
  flag = at + vec2(0, sin(at.x * 18 - time * 5) * at.x * 0.12)
  layer(edit paint, block(flag, 0.14, -1.5, 0.14, 0.055), blur, lamplight)
  layer(edit paint, block(at, 0, -1.45, 0.01, 0.12), blur, timber)
  layer(edit paint, block(at, 0, -0.6, 0.25, 0.34), blur, stone * (0.9 - at.x))
  layer(edit paint, gable(at, 0, -0.92, -1.42, 0.32), blur, tiles * (1 - at.x * 1.5))
  layer(
    edit paint,
    block(at, 0, -0.22, 0.7, 0.24 + step(0.5, fract(half.x * 7 + 0.25)) * step(at.y, -0.3) * 0.07),
    blur,
    stone * 0.62,
  )
  layer(edit paint, block(half, 0.74, -0.34, 0.17, 0.38), blur, stone * (0.9 - at.x * 0.15))
  layer(edit paint, gable(half, 0.74, -0.7, -1.15, 0.23), blur, tiles * (1 - at.x * 0.3))
  layer(edit paint, max(ellipse(at, 0, 0, 0.15, 0.3), at.y - 0.02), blur, timber)
  layer(
    edit paint,
    min(ellipse(half, 0.74, -0.5, 0.045, 0.08), ellipse(half, 0.1, -0.74, 0.045, 0.08)),
    blur,
    timber,
  )
}

fn paint_boat(edit paint: Rgba, at: Vec2, blur: F32) {
  layer(edit paint, max(gable(at, 0, -0.3, -1.35, 0.6), 0.03 - at.x), blur, plaster)
  layer(edit paint, max(gable(at, 0, -0.3, -1.15, 0.45), at.x + 0.04), blur, tiles)
  layer(edit paint, max(ellipse(at, 0, -0.22, 0.65, 0.28), -0.22 - at.y), blur, timber * 2)
}
