// The sea, the shore and the paving.
import gpu
import graphics { RenderPass, Sampler, Texture, create_texture_by_drawing }
import shading {
  Camera2d, Quad, Rgb, Vec2, exp, noise, rgb, rgba, sin, smoothstep, srgb, transparent, vec2,
}
import ../island/island { Island, beyond_crowd }
import ../island/shore
import ./sight { Sight }

const deep_sea = srgb(0x0d2f4c)
const shallows = srgb(0x1b7488)
const foam = srgb(0xbfe6e0)
const sand = srgb(0xd8bf8c)
const grass = srgb(0x5c8c4a)
const wall = srgb(0x8c8288)
const paving = srgb(0x262338)

const charted = Camera2d { top_left: vec2(-50, -32), size: vec2(100, 64) }

data Blot { at: Vec2, is_paved: Bool }

// A map whose red is the amount of land and whose green is the amount of paving. Soft blots add up
// to about 1.0 inland, and give an outline that stays smooth however close the viewer comes.
pub fn chart(isle: Island) -> Texture {
  blots = shore.land().map(at => Blot { at, is_paved: false })
    + isle.spots.map(spot => Blot { at: spot.at, is_paved: true })
  sampler = Sampler { repeats: false, mipmaps: false }
  create_texture_by_drawing(800, 512, transparent, sampler: sampler, (edit pass) => {
    pass.camera = charted
    pass.draw_quads(
      gpu.Buffer.of(blots),
      :sum,
      blot => Quad.square(blot.at, 2.2),
      (pixel, blot) => {
        amount = exp((pixel.position_2d() - blot.at).length_squared() * -1.1) * 0.3
        if blot.is_paved { rgba(0, amount, 0, 0) } else { rgba(amount, 0, 0, 0) }
      },
    )
  })
}

pub fn draw(edit pass: RenderPass, map: Texture, sight: Sight) {
  pass.fill(pixel => {
    at = pixel.position_2d()
    here = map.sample((at - charted.top_left) / charted.size)
    color_at(at, here.r, here.g, sight)
  })
}

fn color_at(at: Vec2, land: F32, paved: F32, sight: Sight) -> Rgb {
  blur = sight.pixel * 0.4
  grain = noise(at * 1.3)
  water(at, land, sight)
    .mix(sand, smoothstep(-blur, blur, land - 0.3))
    .mix(grass * (0.75 + grain * 0.5), smoothstep(-blur, blur, land - 0.5 - grain * 0.15))
    .mix(wall, smoothstep(-blur, blur, paved - 0.28))
    .mix(paving * (0.9 + grain * 0.2), smoothstep(-blur, blur, paved - 0.38))
}

fn water(at: Vec2, land: F32, sight: Sight) -> Rgb {
  swell = noise(at * 0.25 + vec2(sight.time * 0.07, 0))
  offshore = beyond_crowd(at) + swell * 3
  base = shallows.mix(deep_sea, smoothstep(2, 13, offshore))
  ripples = noise(at * vec2(0.8, 3.4) + vec2(sight.time * -0.3, swell * 4))
  surf = smoothstep(0.06, 0.3, land + sin(sight.time * 1.2 + swell * 14) * 0.05)
  rippled = base * (1 + smoothstep(0.72, 0.92, ripples) * 0.6)
  rippled.mix(foam, surf * 0.3 * smoothstep(1, 4, offshore))
}
