// How the town is being looked at. Each amount eases between 0.0 and 1.0, so that nothing jumps.
import shading { Vec2, mix, smoothstep, vec2 }

pub table Overlay | title: Str {
  plain           | "Show the town"
  routes          | "Show the routes"
  picture         | "Peek at the picture"
}

// The lantern shows the lanes that are near the pointer, even where hats would cover them.
pub data Viewer {
  routes: F32 = 0,
  picture: F32 = 0,
  lantern: F32 = 0,
  lantern_at: Vec2 = vec2(0, 0),
  reduces_motion: Bool = false,
}

pub fn Viewer.step(edit self, seconds: F32, overlay: Overlay, pointer: Vec2?) {
  easing = 1 - (seconds * -9).exp()
  @routes = mix(@routes, if overlay == :routes { 1 } else { 0 }, easing)
  @picture = mix(@picture, if overlay == :picture { 1 } else { 0 }, easing)
  @lantern = mix(@lantern, if pointer is none { 0 } else { 1 }, easing)
  @lantern_at = pointer else @lantern_at
}

// How far the crowd at this place should shrink, to lay the lanes bare.
pub fn Viewer.bareness(self, at: Vec2) -> F32 {
  max(@routes, @lantern * smoothstep(20, 7, (at - @lantern_at).length_squared()))
}
