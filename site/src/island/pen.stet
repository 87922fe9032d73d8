// Turns the strokes of one drag into lanes. Bridges cross their canals at a slant, so halfway along
// one the nearest person may be at neither end. The pen therefore waits to see where a drag lands,
// for as long as it follows the site of a bridge from the person it began on.
import ../rules/lanes { Pair }
import ./island { Island }
import ./strokes { Stroke, pen_reach, stroke_along }

// A drag may stray this far from a bridge's site, and still be following it.
const leeway: F32 = 0.75

// It has landed when it's this near to someone on the far bank. No bridge passes within 0.6 of a
// third person.
const landing_reach: F32 = 0.15

// While it's `waiting`, it has the strokes of the drag so far, and has drawn none of them.
pub type Pen = lifted | waiting(List<Stroke>) | drawing

// The pen after a stroke, and the lanes that it drew.
pub data Move { pen: Pen, drawn: List<Pair> }

pub fn Pen.move(self, stroke: Stroke, isle: Island) -> Move {
  undrawn = @undrawn() + [stroke]
  is_tap = stroke.from == stroke.to
  if self is not :drawing and not is_tap and is_midway(undrawn, isle) {
    return Move { pen: :waiting(undrawn), drawn: [] }
  }

  Move { pen: :drawing, drawn: lanes_along(undrawn, isle) }
}

// The lanes that it draws as it's lifted.
pub fn Pen.lanes_owed(self, isle: Island) -> List<Pair> { lanes_along(@undrawn(), isle) }

fn Pen.undrawn(self) -> List<Stroke> {
  if self is :waiting(path) { path } else { [] }
}

fn lanes_along(path: [Stroke], isle: Island) -> List<Pair> {
  if bridge_between_ends(path, isle) is some(bridge) { return [bridge] }
  path.flat_map(stroke => stroke.lanes_drawn(isle))
}

fn bridge_between_ends(path: [Stroke], isle: Island) -> Pair? {
  a = try isle.person_near(try path.first()?.from, pen_reach)
  b = try isle.person_near(try path.last()?.to, pen_reach)
  isle.bridges_from(a).first_where(bridge => bridge.b == b)
}

// It's on the site of a bridge from the person it began on, and hasn't landed.
fn is_midway(path: [Stroke], isle: Island) -> Bool {
  require not path.is_empty()

  starter = isle.person_near(path[0].from, leeway) else return false
  tip = path[path.size - 1].to
  sites = isle.bridges_from(starter).map(bridge => stroke_along(bridge, isle))
  sites.any(site => site.distance_to(tip) <= leeway)
    and sites.all(site => (site.to - tip).length() > landing_reach)
}
