// The shapes of the hats. A hat is drawn in its own units, in which a full brim has a radius of
// 1.0.
import shading {
  Rgb, Rgba, Vec2, black, direction, fract, mix, rgb, saturate, transparent, vec2, white,
}
import ./sight { block, circle, ellipse, layer }

// A hat is a brim, and a body that goes from one radius at its base to another at its top.
pub data Cut { brim: F32, base: F32, top: F32, height: F32, frill: F32 = 0, feather: F32 = 0 }

pub const common_cuts: List<Cut> = [
  Cut { brim: 1.0, base: 0.55, top: 0.52, height: 0.45 },                // A boater.
  Cut { brim: 0.92, base: 0.5, top: 0.58, height: 0.95 },                // A top hat.
  Cut { brim: 1.0, base: 0.56, top: 0.05, height: 1.35 },                // A witch's hat.
  Cut { brim: 0.98, base: 0.62, top: 0.42, height: 0.42, frill: 0.07 },  // A bonnet.
  Cut { brim: 1.0, base: 0.56, top: 0.36, height: 0.7, feather: 1 },     // A cavalier's hat.
]

pub const bakers_cap = Cut { brim: 0.55, base: 0.55, top: 0.85, height: 0.9, frill: 0.08 }

// `tilt` goes from 0.0 for a hat that's seen from above to 1.0 for one that's seen from the front.
// The picture's colors have to carry from afar, so the details only grow bold as the hat tilts.
pub fn paint_hat(at: Vec2, cut: Cut, color: Rgb, tilt: F32, blur: F32) -> Rgba {
  squash = mix(1, 0.5, tilt)
  flat = vec2(at.x, at.y / squash)
  height = cut.height * tilt / squash
  outline = color * mix(0.9, 0.25, tilt)
  var paint = transparent

  brim = frilled(flat, cut.brim, cut.frill)
  layer(edit paint, brim, blur, outline)
  layer(edit paint, brim + 0.07, blur, color * (0.86 - at.x * 0.1 - flat.y * 0.06))
  layer(edit paint, max(brim, circle(flat, 0.16, 0.1, cut.base)), blur + 0.15, black, opacity: 0.3)

  up = saturate(-flat.y / height)
  body = circle(flat, 0, -height * up, mix(cut.base, cut.top, up))
  layer(edit paint, body - 0.04, blur, outline)
  layer(edit paint, body, blur, color * (0.85 - at.x * 0.55))

  band_top = -0.36 * tilt
  band = max(body, max(-circle(flat, 0, band_top, cut.base), band_top - flat.y))
  layer(edit paint, band, blur, ribbon_for(color), opacity: tilt * 0.9)
  layer(
    edit paint,
    frilled(flat + vec2(0, height), cut.top, cut.frill),
    blur,
    color * 1.1 + white * (0.03 * tilt),
  )

  plume = ellipse((at - vec2(0.62, -0.5)).rotate(direction(1)), 0, 0, 0.6, 0.15)
  layer(edit paint, plume, blur, color.mix(white, 0.7), opacity: cut.feather * tilt * tilt)
  paint
}

fn frilled(at: Vec2, radius: F32, frill: F32) -> F32 {
  at.length() - radius * (1 + (at.y.atan2(at.x + 0.0001) * 10).cos() * frill)
}

fn ribbon_for(color: Rgb) -> Rgb {
  if color.r + color.g * 2 > 1 {
    color * rgb(0.4, 0.12, 0.16)
  } else {
    color.mix(rgb(1, 0.85, 0.6), 0.6)
  }
}

pub fn paint_crown(at: Vec2, gold: Rgb, blur: F32) -> Rgba {
  // It's drawn straight, and bent so that it flares at the top and wraps round the head.
  bent = vec2(at.x / (1 - at.y * 0.25), at.y + at.x * at.x * 0.25)
  across_point = (fract(bent.x / 0.6 + 0.5) - 0.5).abs() * 0.6
  points = max(block(bent, 0, -0.25, 0.62, 0.6), (-0.9 + across_point * 2 - bent.y) * 0.5)
  pearls = max(circle(vec2(across_point, bent.y), 0, -0.88, 0.13), bent.x.abs() - 0.8)
  var paint = transparent
  layer(edit paint, min(points, pearls) - 0.09, blur, rgb(0.12, 0.04, 0.005))
  layer(edit paint, points, blur, gold * (1 - at.x * 0.4))
  layer(edit paint, pearls, blur, rgb(1, 0.95, 0.8))
  layer(edit paint, block(bent, 0, 0.26, 0.64, 0.09), blur, gold * rgb(0.8, 0.5, 0.5))
  layer(edit paint, circle(bent, 0, -0.14, 0.14), blur, rgb(0.8, 0.01, 0.04))
  paint
}
