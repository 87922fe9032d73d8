// Works out the color of one point of a picture, as shapes are painted over it from back to front.
import shading { Rgb, Vec2, black, direction, saturate, sign, smoothstep, srgb, vec2 }

pub type Point = (F32, F32)

pub data Paint { at: Vec2, color: Rgb = black }

// From here on, whatever is painted on the right is painted on the left too.
pub fn Paint.mirror(edit self) { @at.x = @at.x.abs() }

// Paints a shape, given how far the point is outside it. Its edge is a little soft.
pub fn Paint.shape(edit self, outside: F32, color: Rgb) {
  @color = @color.mix(color, smoothstep(0.22, -0.22, outside))
}

pub fn Paint.disc(edit self, center: Point, radius: F32, hex: u32) {
  @shape(@offset_from(center).length() - radius, srgb(hex))
}

pub fn Paint.oval(edit self, center: Point, radii: Point, hex: u32, turn: F32 = 0) {
  @shape(@outside_oval(center, radii, turn), srgb(hex))
}

pub fn Paint.outside_oval(self, center: Point, radii: Point, turn: F32 = 0) -> F32 {
  squashed = @offset_from(center).rotate(direction(-turn)) / vec2(radii.0, radii.1)
  (squashed.length() - 1) * min(radii.0, radii.1)
}

pub fn Paint.line(edit self, from: Point, to: Point, radius: F32, hex: u32) {
  span = vec2(to.0 - from.0, to.1 - from.1)
  along = saturate(@offset_from(from).dot(span) / span.length_squared())
  @shape((@offset_from(from) - span * along).length() - radius, srgb(hex))
}

pub fn Paint.triangle(edit self, a: Point, b: Point, c: Point, hex: u32) {
  @shape(max(@beyond_side(a, b, c), max(@beyond_side(b, c, a), @beyond_side(c, a, b))), srgb(hex))
}

// How far the point is past the line through two corners, going away from the third.
fn Paint.beyond_side(self, from: Point, to: Point, third: Point) -> F32 {
  along = vec2(to.0 - from.0, to.1 - from.1).normalize_or_zero()
  inward = sign(along.cross(vec2(third.0 - from.0, third.1 - from.1)))
  along.cross(@offset_from(from)) * -inward
}

pub fn Paint.offset_from(self, point: Point) -> Vec2 { @at - vec2(point.0, point.1) }

// Passes evenly through two or more colors, as `along` goes from 0.0 to 1.0.
pub fn gradient(stops: [u32], along: F32) -> Rgb {
  require stops.size >= 2

  position = saturate(along) * F32(stops.size - 1)
  index = position.to_int_clamped(0, stops.size - 2)
  srgb(stops[index]).mix(srgb(stops[index + 1]), position - F32(index))
}
