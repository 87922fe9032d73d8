// Turns a stroke of the pointer into the lanes that it draws or cuts.
import shading { Vec2, saturate }
import ../rules/hats { Person }
import ../rules/lanes { Lanes, Pair }
import ./island { Island }

// A tap is a stroke that ends where it starts.
pub data Stroke { from: Vec2, to: Vec2 }

// This is enough to reach a bank from the middle of a canal.
pub const pen_reach: F32 = 2
const blade_reach: F32 = 0.3

pub fn Stroke.lanes_drawn(self, isle: Island) -> List<Pair> {
  if @from == @to {
    return if lane_under(@from, isle) is some(lane) { [lane] } else { [] }
  }

  steps = (@to - @from).length().ceil().to_int_clamped(1, 500)
  passed = List
    .filled_by(steps + 1, k => @from.mix(@to, F32(k) / F32(steps)))
    .map(place => isle.person_near(place, pen_reach))
  var drawn = List<Pair>()
  for k in 0..steps {
    if passed[k] is some(a) and passed[k + 1] is some(b) { drawn.append(chain(a, b, isle)) }
  }

  drawn
}

// Bridges cross their canals at a slant, so the nearest one needn't be the nearest person's.
fn lane_under(place: Vec2, isle: Island) -> Pair? {
  var choices = List<Pair>()
  for a, spot in isle.spots {
    if (spot.at - place).length() <= pen_reach {
      choices.append(isle.neighbors[a].map(b => Pair { a, b }))
    }
  }

  choices.min_by(lane => stroke_along(lane, isle).distance_to(place))
}

// Links two people who are near each other, by stepping from neighbor to neighbor.
fn chain(from: Person, to: Person, isle: Island) -> List<Pair> {
  goal = isle.place_of(to)
  var links = List<Pair>(), here = from
  while isle.neighbors[here].min_by(other => (isle.place_of(other) - goal).length()) is some(next) {
    if (isle.place_of(next) - goal).length() >= (isle.place_of(here) - goal).length() { break }
    links.push(Pair { a: here, b: next })
    here = next
  }

  links
}

pub fn Stroke.lanes_cut(self, isle: Island, laid: Lanes) -> List<Pair> {
  require laid.population() == isle.population()
  claim never panics

  laid.all().filter(lane => @touches(stroke_along(lane, isle)))
}

pub fn stroke_along(lane: Pair, isle: Island) -> Stroke {
  Stroke { from: isle.place_of(lane.a), to: isle.place_of(lane.b) }
}

fn Stroke.touches(self, other: Stroke) -> Bool {
  if @separates_ends_of(other) and other.separates_ends_of(self) { return true }
  nearest_end = min(
    min(other.distance_to(@from), other.distance_to(@to)),
    min(@distance_to(other.from), @distance_to(other.to)),
  )
  nearest_end < blade_reach
}

fn Stroke.separates_ends_of(self, other: Stroke) -> Bool {
  (@to - @from).cross(other.from - @from) * (@to - @from).cross(other.to - @from) < 0
}

pub fn Stroke.distance_to(self, place: Vec2) -> F32 {
  along = saturate((place - @from).dot(@to - @from) / max((@to - @from).length_squared(), 0.0001))
  (place - @from.mix(@to, along)).length()
}
