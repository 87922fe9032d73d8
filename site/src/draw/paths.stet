// Draws the lanes, and the streams of color that run along them.
import gpu
import graphics { RenderPass }
import shading {
  Quad, Rgba, Vec2, fract, mix, saturate, smoothstep, srgb, step, transparent, white,
}
import ../roads { Road }
import ./sight { Sight, layer, segment }

const gravel = srgb(0xc8ac84)
const forsaken = srgb(0x6c84b0)
const planks = srgb(0xb8844c)
const railing = srgb(0x40261c)

const halo_reach: F32 = 1.4
const faintest_halo: F32 = 0.08

pub fn draw(edit pass: RenderPass, all: [Road], sight: Sight) {
  buffer = gpu.Buffer.of(all)
  pass.draw_quads(
    buffer,
    :premultiplied,
    road => Quad.stroke(
      road.from,
      road.to,
      (if road.is_bridge { 0.55 } else { 0.3 }) + sight.pixel,
    ),
    (pixel, road) => paint_road(pixel.position_2d(), road, sight),
  )

  // Halos don't add up, or a place that has many lanes would be washed out.
  pass.draw_quads(
    buffer,
    :max,
    road => Quad.stroke(road.from, road.to, halo_radius(road)),
    (pixel, road) => paint_halo(pixel.position_2d(), road, sight),
  )
}

fn paint_road(at: Vec2, road: Road, sight: Sight) -> Rgba {
  off_center = segment(at, road.from, road.to)
  var paint = transparent
  if road.is_bridge { paint_bridge(edit paint, at, road, sight) }

  // The trunks of the tree are broad and bright, and its twigs are faint.
  importance = saturate((road.load + 1).ln() / 6)
  half_width = mix(0.04, 0.17, importance) + road.stain.glow * 0.12
  surface = (if road.reaches_king { gravel } else { forsaken })
    * mix(0.11 + max(sight.closeness * 0.25, sight.viewer.bareness(at) * 0.3), 0.75, importance)
  stained = surface.mix(
    road.stain.color.mix(white, road.stain.glow * 0.4),
    smoothstep(0.03, 0.4, road.stain.glow),
  )
  layer(edit paint, off_center - half_width * mix(1, 0.85, sight.closeness), sight.pixel, stained)
  paint
}

fn paint_bridge(edit paint: Rgba, at: Vec2, road: Road, sight: Sight) {
  span = road.to - road.from
  along = (at - road.from.mix(road.to, 0.5)).dot(span.normalize_or_zero())
  past_end = along.abs() - (span.length() / 2 - 0.4)
  off_center = segment(at, road.from, road.to)
  layer(edit paint, max(off_center - 0.55, past_end), sight.pixel, railing)
  layer(
    edit paint,
    max(off_center - 0.43, past_end),
    sight.pixel,
    planks * (1 - step(0.8, fract(along * 3.5)) * 0.5),
  )
}

fn halo_radius(road: Road) -> F32 {
  if road.stain.glow > faintest_halo { halo_reach } else { 0 }
}

fn paint_halo(at: Vec2, road: Road, sight: Sight) -> Rgba {
  nearness = smoothstep(halo_reach, 0, segment(at, road.from, road.to))
  strength = smoothstep(faintest_halo, 0.7, road.stain.glow) * mix(0.8, 0.3, sight.closeness)
  (road.stain.color * (nearness * nearness * strength)).opaque()
}
