// Draws every hat where it is now.
import gpu
import graphics { RenderPass }
import shading { Quad, Rgb, Rgba, Vec2, mix, modulo, random, saturate, smoothstep, vec2 }
import ../flight { Likeness }
import ../rules/hats { Hat }
import ../wardrobe { Look }
import ../world/world { World }
import ./millinery { Cut }
import ./people { common_size, kings_size }
import ./sight { Sight }

data Sprite {
  at: Vec2,
  radius: F32,
  lean: F32,
  tilt: F32,
  color: Rgb,
  cut: Cut,
  is_crown: Bool,
  opacity: F32 = 1,
}

// A sprite's quad reaches this many brims from its middle, to leave room for the tallest hat.
const reach: F32 = 1.5

pub fn draw(edit pass: RenderPass, shown: [Hat], world: World, sight: Sight) {
  pass.draw_quads(
    gpu.Buffer.of(sprites_for(shown, world, sight)),
    :premultiplied,
    sprite => Quad.rectangle(sprite.at, vec2(2, 2) * (reach * sprite.radius), sprite.lean),
    (pixel, sprite) => sprite.color_at((pixel.uv - 0.5) * (2 * reach), sight) * sprite.opacity,
  )
}

// Each list is from back to front. The king is drawn between the two, so `royal` has the hats that
// he's putting on or taking off, and his crown.
pub data Layers { common: List<Hat>, royal: List<Hat> }

pub fn Layers.new(world: World) -> Layers {
  throne = world.isle.place_of(world.isle.king)
  var resting = List<Hat>(), moving = List<Hat>(), royal = List<Hat>()
  for hat in world.town.hats.worn_by {
    if hat == world.isle.king { continue }
    look = world.wardrobe.looks[hat]
    if look.from == throne or look.to == throne {
      royal.push(hat)
    } else if look.haste < 0.05 and look.flight is none {
      resting.push(hat)
    } else {
      moving.push(hat)
    }
  }

  Layers { common: resting + moving, royal: royal + [world.isle.king] }
}

fn sprites_for(shown: [Hat], world: World, sight: Sight) -> List<Sprite> {
  is_fading = shown.any(hat => world.wardrobe.looks[hat].flight is some(path) and path.is_fade)
  if sight.viewer.reduces_motion or is_fading {
    return shown.flat_map(hat => fade_for(hat, world, sight))
  }

  shown.map(hat => sprite_for(hat, world.wardrobe.looks[hat], world, sight))
}

// In place of a flight, a hat fades in on its new head, while the one that it replaces fades out.
fn fade_for(hat: Hat, world: World, sight: Sight) -> List<Sprite> {
  look = world.wardrobe.looks[hat]
  coming = sprite_for(hat, look.landed(), world, sight)
  path = look.flight else return [coming]
  Likeness { hat: replaced, color, pride } = path.replaces
  quirk = world.wardrobe.looks[replaced].quirk
  going = sprite_for(replaced, Look { ..look.landed(), color, pride, quirk }, world, sight)
  [Sprite { ..going, opacity: 1 - path.change() }, Sprite { ..coming, opacity: path.change() }]
}

fn sprite_for(hat: Hat, look: Look, world: World, sight: Sight) -> Sprite {
  (at, height, is_crown) = (look.place(world.progress), look.height(), hat == world.isle.king)

  // The king is larger than his people, so a hat rises and grows as it reaches him.
  royalty = smoothstep(1, 0.4, (at - world.isle.place_of(world.isle.king)).length_squared())
  head_size = mix(common_size(at, sight), kings_size(sight), royalty)
  from_front = max(sight.closeness, royalty)
  from_above: F32 = if is_crown { 1 } else { far_radius(look, sight.viewer.bareness(at)) }
  prominence: F32 = if is_crown { 1 } else { min(from_front + look.pride + look.haste + height, 1) }
  toss = toss_at(at, sight)
  Sprite {
    at: at - vec2(0, 0.35 * head_size * from_front + toss * (0.7 + look.quirk * 0.6)),
    radius: mix(from_above, 0.31 * head_size, from_front)
      + height * (0.25 + look.quirk.powi(8) * 0.6),
    lean: (look.quirk - 0.5) * 0.9 * (1 - look.pride)
      + (look.flight?.turn() else 0) * F32(hat % 5 - 2),
    tilt: mix(0.2, 1, min(from_front + height + toss, 1)),
    color: look.shade() * (mix(0.45, 1, prominence) + toss * 0.3),
    cut: cut_of(hat, world),
    is_crown,
  }
}

// At a festival, people throw their hats up in a wave that spreads from the king.
fn toss_at(at: Vec2, sight: Sight) -> F32 {
  if sight.festival_seconds == 0 or sight.viewer.reduces_motion { return 0 }
  airborne = saturate((modulo(sight.festival_seconds, 7) * 12 - at.length()) / 7)
  4 * airborne * (1 - airborne)
}

// From afar, a hat that's waiting is small, and one that's home spreads to meet its neighbors.
// That's what lets the streams and the picture stand out.
fn far_radius(look: Look, bareness: F32) -> F32 {
  mix(mix(0.27, 0.6, look.pride) * (1 - bareness * 0.7), mix(0.46, 0.3, bareness), look.haste)
}

fn cut_of(hat: Hat, world: World) -> Cut {
  if hat == world.isle.baker { return millinery.bakers_cap }
  count = millinery.common_cuts.size
  millinery.common_cuts[(random(hat + 9000) * F32(count)).to_int_clamped(0, count - 1)]
}

fn Sprite.color_at(self, at: Vec2, sight: Sight) -> Rgba {
  blur = sight.pixel / @radius * 1.2
  if @is_crown { return millinery.paint_crown(at, @color, blur) }
  millinery.paint_hat(at, @cut, @color, @tilt, blur)
}
