// What a finger or the mouse does on the canvas.
import extra/gestures
import ../island/strokes { Stroke }
import ./controls
import ./looking
import ./press { Press }
import ./tools { Tool }

// This tells a tap from a drag or a pinch, by pixels.
var pointers = gestures.Pointers()

// A second finger's press takes the place of the first's, and only moves the view.
var current: Press? = none

// A finger that's left over from a pinch has no press, and goes on moving the view.
fn held_tool() -> Tool { @current?.tool else :look }

pub fn is_on_lanes() -> Bool { held_tool().changes_lanes() }

pub fn down(event: PointerEvent) {
  @pointers.press(event)
  tool = Tool.for_press(controls.tool, event.button, event.shift, @pointers.count())
  @current = Press(event.id, tool, looking.lens.place_under(event.x, event.y))
}

pub fn move(event: PointerEvent) {
  // No part of a drag counts as a tap.
  claim before use_tool(stroke) { stroke.from != stroke.to }

  place = looking.lens.place_under(event.x, event.y)
  if controls.tool.changes_lanes() { looking.light_lantern(place) }
  moved = @pointers.move(event)
  if edit @current is some(press) and press.pointer == event.id {
    slid_from = moved.map(by => looking.lens.place_under(by.x - by.dx, by.y - by.dy))
    for stroke in press.move(slid_from, place) { use_tool(stroke) }
  }

  if held_tool() == :look and moved is some(motion) { looking.follow(motion) }
}

pub fn up(event: PointerEvent) {
  may_be_tap = @pointers.lift(event)
  if edit @current is some(press) and press.pointer == event.id {
    place = looking.lens.place_under(event.x, event.y)
    for stroke in press.lift(place, may_be_tap) { use_tool(stroke) }
  }

  end_press(event)
}

pub fn cancel(event: PointerEvent) {
  @pointers.cancel(event)
  end_press(event)
}

// Only the pointer that's drawing or cutting can end its drag.
fn end_press(event: PointerEvent) {
  if @current?.pointer == event.id { @current = none }
  if not is_on_lanes() { controls.lift_pen() }
}

fn use_tool(stroke: Stroke) { controls.give(held_tool().order(stroke)) }
