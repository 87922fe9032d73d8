// The part of the world that the window shows. Pixels here are the page's, and not the screen's.
import shading { Camera2d, Vec2, vec2 }
import extra/gestures { Motion }
import extra/zoomable/zoom { Extent, Zoom, drawn_at, point_at }

// The island with its shore.
const island_width = 92.0
const island_height = 54.0

// At least this much of the window's height is left as open sea, whatever the controls take.
const sea_pixels = 120.0

// Everyone stands within this far of the king's row, with room for their rugs and hats.
const crowd_reach = 23.5

// The room that's kept for the banner, above the crowd.
const banner_pixels = 72.0

// At the closest, neighbors are this many pixels apart.
const most_pixels_apart = 110.0

// `toolbar_pixels` is how much of the window's height the controls take, from the bottom.
pub data Camera {
  width: F64 = 1280.0,
  height: F64 = 800.0,
  toolbar_pixels: F64 = 0.0,
  zoom: Zoom = Zoom(),
}

// The pixels between neighbors when the whole island is in sight. The island has to fit the window,
// and the crowd has to fit between the two bars, which may cover the shore.
fn Camera.fitted_unit(self) -> F64 {
  for_island = min(@width / island_width, (@height - sea_pixels) / island_height)
  for_crowd = (@height - @toolbar_pixels - banner_pixels) / (2.0 * crowd_reach)
  max(min(for_island, for_crowd), 1.0)
}

// The king's pixel when the whole island is in sight. It's the middle of the window, unless the
// toolbar would then cover someone.
pub fn Camera.middle(self) -> (F64, F64) {
  (@width / 2.0, min(@height / 2.0, @height - @toolbar_pixels - crowd_reach * @fitted_unit()))
}

pub fn Camera.pixels_apart(self) -> F64 { @fitted_unit() * @zoom.scale }

pub fn Camera.closest_scale(self) -> F64 { max(most_pixels_apart / @fitted_unit(), 1.0) }

// The viewer can roam a little way out to sea.
fn Camera.across(self) -> Extent {
  Extent(@width, min(@width, island_width * 1.1 * @fitted_unit()))
}

fn Camera.down(self) -> Extent {
  frame = @middle().1 * 2.0
  Extent(frame, min(frame, island_height * 1.2 * @fitted_unit()))
}

pub fn Camera.follow(edit self, motion: Motion) {
  @zoom.follow(motion, @across(), @down(), @closest_scale())
}

pub fn Camera.place_under(self, x: F64, y: F64) -> Vec2 {
  from_middle = vec2(
    F32((point_at(x, @zoom.x, @zoom.scale, @across()) - 0.5) * @across().picture),
    F32((point_at(y, @zoom.y, @zoom.scale, @down()) - 0.5) * @down().picture),
  )
  from_middle / F32(@fitted_unit())
}

pub fn Camera.pixel_of(self, place: Vec2) -> (F64, F64) {
  x = F64(place.x) * @fitted_unit() / @across().picture + 0.5
  y = F64(place.y) * @fitted_unit() / @down().picture + 0.5
  (drawn_at(x, @zoom.x, @zoom.scale, @across()), drawn_at(y, @zoom.y, @zoom.scale, @down()))
}

// Brings a place as near to the middle as it can come.
pub fn Camera.center_on(edit self, place: Vec2) {
  (from_x, from_y) = @pixel_of(place)
  (x, y) = @middle()
  @follow(Motion { x, y, dx: x - from_x, dy: y - from_y })
}

pub fn Camera.bounds(self) -> Camera2d {
  top_left = @place_under(0.0, 0.0)
  Camera2d { top_left, size: @place_under(@width, @height) - top_left }
}
