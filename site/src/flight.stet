// A hat's path through the air, when the wind has it.
import math { tau }
import shading { Rgb, Vec2, direction, random, smoothstep, vec2 }
import ./rules/hats { Hat }

// By this time, every hat that a gale took has landed.
pub const gale_seconds: F32 = 6

// A hat goes once round the `eye`, on an ellipse that's `stretch` times as wide as it's high. It
// takes off when `done` reaches 0.0, and lands at 1.0. `color` is the one that it took off with.
// One that `is_fade` is drawn as they all are with reduced motion.
pub data Flight {
  from: Vec2,
  color: Rgb,
  eye: Vec2,
  stretch: F32,
  done: F32,
  seconds: F32,
  replaces: Likeness,
  is_fade: Bool = false,
}

// The hat that was last seen where this one lands. With reduced motion, one fades into the other.
pub data Likeness { hat: Hat, color: Rgb, pride: F32 }

// The gale lifts the outermost hats first, which winds the picture into a spiral.
pub fn Flight.in_gale(hat: Hat, from: Vec2, color: Rgb, replaces: Likeness) -> Flight {
  shelter = smoothstep(30, 0, (from / vec2(1.7, 1)).length())
  Flight {
    from,
    color,
    eye: vec2(0, 0),
    stretch: 1.7,
    done: shelter * -0.2,
    seconds: 4.5 + random(hat) * 0.3,
    replaces,
  }
}

pub fn Flight.in_gust(hat: Hat, from: Vec2, color: Rgb, eye: Vec2, replaces: Likeness) -> Flight {
  Flight { from, color, eye, stretch: 1, done: 0.05, seconds: 1 + random(hat) * 0.6, replaces }
}

pub fn Flight.fade_in(at: Vec2, color: Rgb, replaces: Likeness) -> Flight {
  Flight { from: at, color, eye: at, stretch: 1, done: 0.25, seconds: 1.2, replaces, is_fade: true }
}

// How far the hat has gone from its old place and color toward its new ones.
pub fn Flight.change(self) -> F32 { smoothstep(0.3, 0.95, @done) }

pub fn Flight.height(self) -> F32 { smoothstep(0, 0.2, @done) * smoothstep(1, 0.8, @done) }

pub fn Flight.turn(self) -> F32 { smoothstep(0, 1, @done) * tau }

pub fn Flight.place(self, landing: Vec2) -> Vec2 {
  shape = vec2(@stretch, 1)
  @eye + ((@from.mix(landing, @change()) - @eye) / shape).rotate(direction(@turn())) * shape
}
