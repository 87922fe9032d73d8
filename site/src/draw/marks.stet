// The dots and rings that point things out to the player.
import gpu
import graphics { RenderPass }
import shading { Quad, Rgb, Rgba, Vec2, black, fract, mix, srgb, transparent }
import ../challenge/attempt { Attempt }
import ../island/strokes { stroke_along }
import ../world/world { World }
import ./sight { Sight, layer, segment }

const beacon = srgb(0xffffff)
const thread = srgb(0xffe9a0)
const fresh_paint = srgb(0x50ff90)
const alarm = srgb(0xff50c8)

// A dot is a ring that has no radius.
data Ring { at: Vec2, radius: F32 = 0, half_width: F32, color: Rgb, opacity: F32 = 1 }

pub fn draw(edit pass: RenderPass, world: World, sight: Sight) {
  if world.phase == :gale { return }
  draw_rings(edit pass, mark_followed(world, sight) + mark_gap(world, sight), sight)
}

// The lanes that were paid for, which never get too thin to see, and the last run's jam. The
// festival has neither, so that its picture is clear.
pub fn draw_plan(edit pass: RenderPass, attempt: Attempt, sight: Sight) {
  if attempt.stage == :finished { return }
  half_width = max(0.06, sight.page_pixel * 1.6)
  pass.draw_quads(
    gpu.Buffer.of(attempt.plan.built.map(lane => stroke_along(lane, attempt.world.isle))),
    :premultiplied,
    lane => Quad.stroke(lane.from, lane.to, half_width + sight.pixel * 3),
    (pixel, lane) => outlined(
      segment(pixel.position_2d(), lane.from, lane.to) - half_width,
      fresh_paint,
      sight,
    ),
  )

  draw_rings(edit pass, mark_busiest(attempt, sight), sight)
}

fn mark_busiest(attempt: Attempt, sight: Sight) -> List<Ring> {
  jam = attempt.jam_to_show() else return []
  jam.busiest.map(person => Ring {
    at: attempt.world.isle.place_of(person),
    radius: max(0.5, sight.page_pixel * 6),
    half_width: max(0.05, sight.page_pixel * 1.1),
    color: alarm,
  })
}

fn draw_rings(edit pass: RenderPass, rings: [Ring], sight: Sight) {
  pass.draw_quads(
    gpu.Buffer.of(rings),
    :premultiplied,
    ring => Quad.square(ring.at, ring.radius + ring.half_width + sight.pixel * 3),
    (pixel, ring) => ring.color_at(pixel.position_2d(), sight),
  )
}

// A dotted thread creeps from the followed person's hat to them, and each of the two has a ring.
fn mark_followed(world: World, sight: Sight) -> List<Ring> {
  look = world.wardrobe.looks[world.followed]
  hat = if sight.viewer.reduces_motion { look.landed() } else { look }
  ends = [hat.place(world.progress), world.isle.place_of(world.followed)]

  // The king and his crown are plain enough without rings.
  opacity: F32 = if world.followed == world.isle.king { 0 } else { 1 }
  var marks = ends.map(at => Ring {
    at,
    radius: 0.5 + sight.pixel * 5,
    half_width: 0.07,
    color: thread,
    opacity,
  })

  way = (world.followed_way() else return marks).map(person => world.isle.place_of(person))
  for leg in 1..way.size {
    count = ((way[leg] - way[leg - 1]).length() * 2).round().to_int_clamped(1, 9)
    for dot in 0..count {
      at = way[leg - 1].mix(way[leg], (F32(dot) + fract(sight.time * 1.5)) / F32(count))
      marks.push(Ring { at, half_width: mix(0.11, 0.05, sight.closeness), color: thread })
    }
  }

  marks
}

// Ripples spread from a dotted line, where a lane is most needed.
fn mark_gap(world: World, sight: Sight) -> List<Ring> {
  gap = world.gap else return []
  (from, to) = (world.isle.place_of(gap.lane.a), world.isle.place_of(gap.lane.b))
  dots = List.filled_by(5, k => Ring {
    at: from.mix(to, F32(k) / 4),
    half_width: (to - from).length() * 0.07,
    color: beacon,
  })

  ripples = List.filled_by(2, k => {
    spread = fract(sight.time * 0.5 + F32(k) / 2)
    Ring {
      at: from.mix(to, 0.5),
      radius: 1.6 + spread * 1.6,
      half_width: 0.08,
      color: beacon,
      opacity: 1 - spread,
    }
  })

  dots + ripples
}

fn Ring.color_at(self, at: Vec2, sight: Sight) -> Rgba {
  outlined(((at - @at).length() - @radius).abs() - @half_width, @color, sight) * @opacity
}

fn outlined(outside: F32, color: Rgb, sight: Sight) -> Rgba {
  var paint = transparent
  layer(edit paint, outside - sight.pixel * 1.5, sight.pixel, black, opacity: 0.8)
  layer(edit paint, outside, sight.pixel, color)
  paint
}
