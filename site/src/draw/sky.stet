// What happens in the air over the town.
import gpu
import graphics { RenderPass }
import math { tau }
import shading {
  Quad, Rgb, Rgba, Vec2, direction, exp, noise, random, rgb, smoothstep, vec2, white,
}
import ../art/paint { gradient }
import ./sight { Sight, segment }

// The storm darkens the ground, so that the flying hats shine against it.
pub fn draw_storm(edit pass: RenderPass, sight: Sight) {
  if sight.storm > 0 {
    pass.fill_with_alpha(:alpha, pixel => storm_at(pixel.position_2d(), sight))
  }
}

fn storm_at(at: Vec2, sight: Sight) -> Rgba {
  // Twisting plain noise about the eye drags it out into the arms of a spiral.
  round = at / vec2(1.7, 1)
  twist = if sight.viewer.reduces_motion { 0 } else { round.length() * 0.22 - sight.time * 1.6 }
  twisted = round.rotate(direction(twist))
  cloud = smoothstep(0.45, 0.95, noise(twisted * 0.16) * 0.7 + noise(twisted * 0.5) * 0.3)
  rgb(0.004, 0.007, 0.02).mix(rgb(0.2, 0.26, 0.36), cloud).with_alpha(sight.storm * 0.75)
}

const rockets_a_second: F32 = 3
const burst_seconds: F32 = 2
const sparks_in_a_burst = 60

data Spark { from: Vec2, to: Vec2, color: Rgb }

pub fn draw_fireworks(edit pass: RenderPass, sight: Sight) {
  if sight.festival_seconds == 0 { return }
  var sparks = List<Spark>()
  latest = (sight.festival_seconds * rockets_a_second).to_int_clamped()
  for rocket in reverse 0..latest + 1 {
    age = sight.festival_seconds - F32(rocket) / rockets_a_second
    if age > burst_seconds { break }
    sparks.append(burst(rocket, age))
  }

  pass.draw_quads(
    gpu.Buffer.of(sparks),
    :add,
    spark => Quad.stroke(spark.from, spark.to, 0.2),
    (pixel, spark) => spark.color.with_alpha(
      smoothstep(0.2, 0, segment(pixel.position_2d(), spark.from, spark.to)) * pixel.uv.x
    ),
  )
}

// Rockets burst over the sea on each side in turn, where they don't hide the picture.
fn burst(rocket: Int, age: F32) -> List<Spark> {
  side: F32 = if rocket % 2 == 0 { -1 } else { 1 }
  y = random(rocket + 700) * 48 - 24
  center = vec2(side * (47 - y * y * 0.01), y)
  tint = gradient([0xffc040, 0xff5078, 0xb070ff, 0x50d0ff, 0x90ff80], random(rocket + 900))
  color = tint.mix(white, exp(age * -6)) * (smoothstep(burst_seconds, 0.6, age) * 1.8)
  List.filled_by(sparks_in_a_burst, k => {
    reach = direction(F32(k) * tau / F32(sparks_in_a_burst)) * (2 + F32(k % 3) * 1.3 + random(k))
    Spark {
      from: center + spark_path(reach, age * 0.6),
      to: center + spark_path(reach, age),
      color,
    }
  })
}

fn spark_path(reach: Vec2, age: F32) -> Vec2 {
  reach * (1 - exp(age * -2.6)) + vec2(0, age * age * 0.45)
}
