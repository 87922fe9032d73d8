// What every shader needs to know about this frame, and the shapes that they share.
import shading { Camera2d, Rgb, Rgba, Vec2, saturate, smoothstep, vec2 }
import ../camera { Camera }
import ../flight { gale_seconds }
import ../island/strokes { Stroke }
import ../viewer { Viewer }
import ../world/world { World }

// `pixel` is the size of one pixel in the world's units, and `page_pixel` that of one of the
// page's, which is several on a phone. `closeness` goes from 0.0, where the town is seen from
// straight above, to 1.0, where the viewer has come down far enough to see faces.
// `storm` is 1.0 at the height of a gale, and `festival_seconds` is 0.0 unless there's a festival.
pub data Sight {
  bounds: Camera2d,
  pixel: F32,
  page_pixel: F32,
  closeness: F32,
  storm: F32,
  festival_seconds: F32,
  time: F32,
  viewer: Viewer,
}

pub fn Sight.new(world: World, lens: Camera, viewer: Viewer, canvas_height: Int) -> Sight {
  bounds = lens.bounds()
  swell = smoothstep(0, 1, world.phase_seconds)
    * smoothstep(gale_seconds, gale_seconds - 2, world.phase_seconds)
  Sight {
    storm: if world.phase == :gale { swell } else { 0 },
    festival_seconds: if world.phase == :festival { world.phase_seconds } else { 0 },
    bounds,
    viewer,
    pixel: bounds.size.y / F32(canvas_height),
    page_pixel: 1 / F32(lens.pixels_apart()),
    closeness: min(
      smoothstep(26, 46, F32(lens.pixels_apart())),
      smoothstep(1, 2, F32(lens.zoom.scale)),
    ),
    // An F32 would grow too coarse after some hours.
    time: F32(world.time % 7200.0),
  }
}

// Paints a shape over premultiplied colors. Its edge fades over the width `blur`.
pub fn layer(edit under: Rgba, outside: F32, blur: F32, color: Rgb, opacity: F32 = 1) {
  under = under.mix(color.opaque(), saturate(0.5 - outside / blur) * opacity)
}

// Each of these says roughly how far a point is outside a shape, and is negative inside it.
pub fn circle(at: Vec2, x: F32, y: F32, radius: F32) -> F32 { (at - vec2(x, y)).length() - radius }

pub fn ellipse(at: Vec2, x: F32, y: F32, half_width: F32, half_height: F32) -> F32 {
  (((at - vec2(x, y)) / vec2(half_width, half_height)).length() - 1) * min(half_width, half_height)
}

pub fn block(at: Vec2, x: F32, y: F32, half_width: F32, half_height: F32) -> F32 {
  max((at.x - x).abs() - half_width, (at.y - y).abs() - half_height)
}

pub fn segment(at: Vec2, from: Vec2, to: Vec2) -> F32 { Stroke { from, to }.distance_to(at) }
