// The tools, and which one a press uses.
import ../island/strokes { Stroke }
import ../orders { Order }

const middle_button = 1
const right_button = 2

pub table Tool | title: Str | hint: Str {
  draw         | "Draw"     | "Drag between neighbors to draw lanes and bridges"
  cut          | "Cut"      | "Drag across lanes to cut them"
  gust         | "Gust"     | "Drag to blow hats about"
  look         | "Look"     | "Drag to look around, or tap someone to follow their hat"
}

pub fn Tool.changes_lanes(self) -> Bool { self is :draw | :cut }

// `pointer_count` includes the one that has just been pressed.
pub fn Tool.for_press(chosen: Tool, button: Int, has_shift: Bool, pointer_count: Size) -> Tool {
  // A second finger only moves the view. Otherwise the right button always cuts.
  claim if pointer_count > 1 { result == :look }
  claim if pointer_count == 1 and button == 2 { result == :cut }

  // Nothing else cuts, unless the player has chosen to.
  claim if result == :cut { button == 2 or chosen == :cut }

  if pointer_count > 1 { return :look }
  if button == right_button { return :cut }
  if button == middle_button or has_shift { :look } else { chosen }
}

test Tool.for_press {
  :draw, 0, false, 1 => :draw
  :gust, 0, false, 1 => :gust
  :cut, 0, true, 1   => :look
  :cut, 1, false, 1  => :look
  :look, 2, true, 1  => :cut
}

pub table Tool.order(self, stroke: Stroke) -> Order {
  :draw | _ => :draw(stroke)
  :cut  | _ => :cut(stroke)
  :gust | _ => :gust(stroke)
  :look | _ => :follow(stroke.to)
}
