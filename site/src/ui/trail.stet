// Turns one press with Draw or Cut into strokes. It goes by places in the town and not by pixels,
// so the lanes don't depend on the kind of pointer, or on how the view moves.
import shading { Vec2 }
import ../island/strokes { Stroke }

// A press that's released this far from where it began is a drag, however few pixels that is.
const shortest_drag: F32 = 0.75

// A place is worked out from its pixel, which can leave an exact distance just short.
const rounding: F32 = 0.0001

// A finger may wander over several people and still be tapping. Its strokes are `held` meanwhile,
// so that a drag follows the same path as the mouse's would.
pub type Trail { pub readonly pointer: Int, began_at: Vec2, tip: Vec2, held: List<Stroke> = [] }
  claim every stroke in @held { stroke.from != stroke.to }

pub fn Trail.new(pointer: Int, place: Vec2) -> Trail {
  Trail { pointer, began_at: place, tip: place }
}

// Returns the strokes that are now due.
pub fn Trail.move(edit self, place: Vec2, may_be_tap: Bool) -> List<Stroke> {
  // A pen reports a move when only its pressure has changed.
  if place != @tip { @held.push(Stroke { from: @tip, to: place }) }
  @tip = place
  if may_be_tap { [] } else { replace(edit @held, []) }
}

// Returns the rest of the drag, or else the tap.
pub fn Trail.lift(take self, place: Vec2, may_be_tap: Bool) -> List<Stroke> {
  if may_be_tap and (place - @began_at).length() < shortest_drag - rounding {
    return [Stroke { from: place, to: place }]
  }

  @move(place, false)
}
