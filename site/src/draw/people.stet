// The townspeople, who are hidden under their hats until the viewer comes close. Each has a coat
// to match the hat that they own, and a rug that they unroll when they get it back.
import gpu
import graphics { RenderPass }
import shading {
  Quad, Rgb, Rgba, Vec2, black, fract, mix, random, sin, srgb, step, transparent, vec2, white,
}
import ../rules/hats { Person }
import ../world/world { World }
import ./sight { Sight, block, circle, ellipse, layer, segment }

const fair_skin = srgb(0xffd2ac)
const dark_skin = srgb(0x84502f)
const features = srgb(0x2c1820)
const blush = srgb(0xf06860)
const royal_red = srgb(0xd42040)
const gold = srgb(0xffcc44)

// `joy` is 1.0 in their own hat, and `bustle` is 1.0 while they're passing hats along.
data Figure { at: Vec2, coat: Rgb, joy: F32, bustle: F32, variety: F32, is_king: Bool }

pub type Crowd { figures: gpu.Buffer<Figure> }

pub fn Crowd.new(world: World) -> Crowd {
  Crowd {
    figures: gpu.Buffer.of(
      List.filled_by(world.isle.population(), person => figure_for(person, world))
    ),
  }
}

pub fn Crowd.of_king(world: World) -> Crowd {
  Crowd { figures: gpu.Buffer.of([figure_for(world.isle.king, world)]) }
}

fn figure_for(person: Person, world: World) -> Figure {
  own = world.wardrobe.looks[person]
  is_king = person == world.isle.king
  Figure {
    at: world.isle.place_of(person),
    coat: if is_king { royal_red } else { own.shade() },
    joy: own.pride,
    bustle: world.wardrobe.looks[world.town.hats.worn_by[person]].haste,
    variety: random(person + 20_000),
    is_king,
  }
}

pub fn Crowd.draw_rugs(self, edit pass: RenderPass, sight: Sight) {
  pass.draw_quads(
    @figures,
    :premultiplied,
    figure => Quad.square(figure.at, figure.joy * 0.7),
    (pixel, figure) => {
      light = mix(mix(0.5, 0.3, sight.closeness), 0.14, sight.viewer.bareness(figure.at))
      figure.disc_at(pixel.position_2d(), figure.joy * 0.62, light, sight)
    },
  )
}

// Everyone holds up a card in the color of their own hat.
pub fn Crowd.draw_picture(self, edit pass: RenderPass, sight: Sight) {
  if sight.viewer.picture < 0.01 { return }
  pass.draw_quads(
    @figures,
    :premultiplied,
    figure => Quad.square(figure.at, sight.viewer.picture * 0.7),
    (pixel, figure) => figure.disc_at(pixel.position_2d(), sight.viewer.picture * 0.62, 1, sight),
  )
}

fn Figure.disc_at(self, at: Vec2, radius: F32, light: F32, sight: Sight) -> Rgba {
  var paint = transparent
  layer(edit paint, (at - @at).length() - radius, sight.pixel, @coat * light)
  paint
}

pub fn Crowd.draw(self, edit pass: RenderPass, sight: Sight) {
  pass.draw_quads(
    @figures,
    :premultiplied,
    figure => Quad.square(figure.at, figure.size(sight) * 0.55),
    (pixel, figure) => figure.color_at((pixel.uv - 0.5) * 1.1, sight),
  )
}

pub fn common_size(at: Vec2, sight: Sight) -> F32 {
  mix(0.5, 0.8, sight.closeness) * (1 - sight.viewer.bareness(at) * mix(1, 0.4, sight.closeness))
}

// The king is drawn large enough to be found from any height.
pub fn kings_size(sight: Sight) -> F32 { mix(3.4, 1.25, sight.closeness) }

fn Figure.size(self, sight: Sight) -> F32 {
  if @is_king { kings_size(sight) } else { common_size(@at, sight) }
}

fn Figure.color_at(self, at: Vec2, sight: Sight) -> Rgba {
  blur = sight.pixel / max(@size(sight), 0.01)
  half = vec2(at.x.abs(), at.y)
  skin = fair_skin.mix(dark_skin, if @is_king { 0.1 } else { @variety })
  hand = vec2(0.2, 0.2).mix(vec2(0.29, -0.16 + sin(sight.time * 14 + at.x * 5) * 0.03), @bustle)
  arms = segment(half, vec2(0.11, 0.05), hand) - 0.045
  body = min(max(ellipse(at, 0, 0.24, 0.18, 0.3), at.y - 0.3), arms)
  head = circle(at, 0, -0.15, 0.17)
  var paint = transparent
  layer(edit paint, ellipse(at, 0.03, 0.33, 0.26, 0.08), blur + 0.05, black, opacity: 0.5)
  layer(edit paint, ellipse(half, 0.08, 0.32, 0.07, 0.04), blur, features)
  layer(edit paint, min(body, head) - 0.02, blur, features)
  layer(edit paint, body, blur, @coat * (0.75 - at.x * 1.2))
  paint_trimmings(edit paint, half, @coat, blur)
  layer(
    edit paint,
    min(head, circle(half, hand.x, hand.y, 0.045)),
    blur,
    skin * (0.95 - at.x * 0.7),
  )
  if @is_king { paint_regalia(edit paint, half, blur) }
  @paint_face(edit paint, half, sight, blur)
  paint
}

// A collar, and a belt with a buckle.
fn paint_trimmings(edit paint: Rgba, half: Vec2, coat: Rgb, blur: F32) {
  layer(edit paint, ellipse(half, 0.06, 0.02, 0.075, 0.05), blur, white * 0.85)
  layer(edit paint, block(half, 0, 0.17, 0.165, 0.03), blur, coat * 0.12)
  layer(edit paint, block(half, 0, 0.17, 0.03, 0.03), blur, gold)
}

fn paint_regalia(edit paint: Rgba, half: Vec2, blur: F32) {
  layer(edit paint, segment(half, vec2(0, 0.28), vec2(0.17, 0.28)) - 0.03, blur, gold)
  layer(edit paint, max(ellipse(half, 0, -0.06, 0.16, 0.19), -0.11 - half.y), blur, white * 0.9)
}

fn Figure.paint_face(self, edit paint: Rgba, half: Vec2, sight: Sight, blur: F32) {
  blink = step(0.96, fract(sight.time * 0.23 + @variety * 37))
  layer(edit paint, ellipse(half, 0.065, -0.15, 0.021, mix(0.024, 0.007, blink)), blur, features)
  layer(edit paint, circle(half, 0.11, -0.1, 0.033), blur, blush, opacity: @joy * 0.7)

  // The corners of the mouth turn down for the wrong hat, and up for the right one.
  lip = mix(-0.075, -0.05, @joy) + half.x * half.x * mix(7, -10, @joy)
  layer(edit paint, max((half.y - lip).abs() - 0.011, half.x - 0.055), blur, features)
}
