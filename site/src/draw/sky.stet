// What happens in the air over the town.
import graphics { RenderPass }
import shading { Rgba, Vec2, direction, noise, rgb, smoothstep, vec2 }
import ./sight { Sight }

// The storm darkens the ground, so that the flying hats shine against it.
pub fn draw_storm(edit pass: RenderPass, sight: Sight) {
  if sight.storm > 0 {
    pass.fill_with_alpha(:alpha, pixel => storm_at(pixel.position_2d(), sight))
  }
}

fn storm_at(at: Vec2, sight: Sight) -> Rgba {
  // Twisting plain noise about the eye drags it out into the arms of a spiral.
  round = at / vec2(1.7, 1)
  twisted = round.rotate(direction(round.length() * 0.22 - sight.time * 1.6))
  cloud = smoothstep(0.45, 0.95, noise(twisted * 0.16) * 0.7 + noise(twisted * 0.5) * 0.3)
  rgb(0.004, 0.007, 0.02).mix(rgb(0.2, 0.26, 0.36), cloud).with_alpha(sight.storm * 0.75)
}
