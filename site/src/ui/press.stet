// Turns one press of a finger or the mouse into strokes, with any tool.
import shading { Vec2 }
import ../island/strokes { Stroke }
import ./tools { Tool }

// A press with Draw or Cut that's released this far from where it began is a drag, however few
// pixels that is.
const shortest_drag: F32 = 0.75

// A place is worked out from its pixel, which can leave an exact distance just short.
const rounding: F32 = 0.0001

// Its `tool` isn't always the chosen one. A finger may wander over several people and still be
// tapping, so its strokes are `held` until it's known to be a drag.
pub type Press {
  pub readonly pointer: Int,
  pub readonly tool: Tool,
  began_at: Vec2,
  tip: Vec2,
  held: List<Stroke> = [],
}
  claim every stroke in @held { stroke.from != stroke.to }

pub fn Press.new(pointer: Int, tool: Tool, place: Vec2) -> Press {
  Press { pointer, tool, began_at: place, tip: place }
}

// Returns the strokes that are now due. `slid_from` is the place that's now under the pixel that
// the pointer has come from, and is none while the press may still be a tap.
pub fn Press.move(edit self, slid_from: Vec2?, place: Vec2) -> List<Stroke> {
  match @tool {
    // These go by places, so that the lanes don't depend on the pointer or on how the view moves.
    :draw | :cut => @extend(@tip, place)
    :gust => if slid_from is some(from) { @extend(from, place) }
    :look => {}
  }

  if slid_from is none { [] } else { replace(edit @held, []) }
}

// Returns the rest of the drag, or else the tap.
pub fn Press.lift(edit self, place: Vec2, may_be_tap: Bool) -> List<Stroke> {
  is_near = (place - @began_at).length() < shortest_drag - rounding
  if may_be_tap and (is_near or not @tool.changes_lanes()) {
    return [Stroke { from: place, to: place }]
  }

  if @tool.changes_lanes() { @extend(@tip, place) }
  replace(edit @held, [])
}

fn Press.extend(edit self, from: Vec2, to: Vec2) {
  // A pen reports a move when only its pressure has changed.
  if from != to { @held.push(Stroke { from, to }) }
  @tip = to
}
