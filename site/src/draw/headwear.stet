// Draws every hat where it is now.
import gpu
import graphics { RenderPass }
import shading { Quad, Rgb, Rgba, Vec2, mix, random, vec2 }
import ../rules/hats { Hat }
import ../world { World }
import ./millinery { Cut }
import ./sight { Sight }

data Sprite { at: Vec2, radius: F32, lean: F32, color: Rgb, cut: Cut, is_crown: Bool }

// A sprite's quad reaches this many brims from its middle, to leave room for the tallest hat.
const reach: F32 = 1.5

pub fn draw(edit pass: RenderPass, world: World, sight: Sight) {
  pass.draw_quads(
    gpu.Buffer.of(back_to_front(world).map(hat => sprite_for(hat, world, sight))),
    :premultiplied,
    sprite => Quad.rectangle(sprite.at, vec2(2, 2) * (reach * sprite.radius), sprite.lean),
    (pixel, sprite) => sprite.color_at((pixel.uv - 0.5) * (2 * reach), sight),
  )
}

// Hats on the move pass over those at rest, and nothing hides the crown.
fn back_to_front(world: World) -> List<Hat> {
  var resting = List<Hat>(), moving = List<Hat>()
  for hat in world.town.hats.worn_by {
    if hat == world.isle.king { continue }
    if world.wardrobe.looks[hat].haste < 0.05 { resting.push(hat) } else { moving.push(hat) }
  }

  resting + moving + [world.isle.king]
}

// From afar, a hat that's waiting is small and dull, and one that's home spreads to meet its
// neighbors. That's what lets the streams and the picture stand out.
fn sprite_for(hat: Hat, world: World, sight: Sight) -> Sprite {
  look = world.wardrobe.looks[hat]
  is_crown = hat == world.isle.king
  far_radius = if is_crown {
    mix(1.15, 0.8, look.pride)
  } else {
    mix(mix(0.28, 0.5, look.haste), 0.6, look.pride)
  }

  Sprite {
    at: look.place(world.progress) - vec2(0, 0.4 * sight.closeness),
    radius: mix(
      far_radius,
      if is_crown { 0.36 } else { mix(0.29, 0.35, look.pride) },
      sight.closeness,
    ),
    lean: (random(hat) - 0.5) * 0.9 * (1 - look.pride),
    color: look.color
      * (if is_crown {
        1
      } else {
        mix(0.42, 1, max(sight.closeness, max(look.pride, look.haste)))
      }),
    cut: cut_of(hat, world),
    is_crown,
  }
}

fn cut_of(hat: Hat, world: World) -> Cut {
  if hat == world.isle.baker { return millinery.bakers_cap }
  count = millinery.common_cuts.size
  millinery.common_cuts[(random(hat + 9000) * F32(count)).to_int_clamped(0, count - 1)]
}

fn Sprite.color_at(self, at: Vec2, sight: Sight) -> Rgba {
  blur = sight.pixel / @radius * 1.2
  if @is_crown { return millinery.paint_crown(at, @color, blur) }
  millinery.paint_hat(at, @cut, @color, mix(0.2, 1, sight.closeness), blur)
}
