// What the player is doing: which tool they hold, and what they've asked for since
// the last frame.
import extra/gestures { Motion }
import ../game { Request }
import ../island/strokes { Stroke }
import ../orders { Order }
import ../world/world { Tempo }
import ./looking
import ./tools { Tool }
import ./trail { Trail }

pub var tool = Tool.draw
pub var tempo = Tempo.dance

var requests: List<Request> = []
var pointers = gestures.Pointers()

// The press with Draw or Cut that's under way.
var trail: Trail? = none

// What the drag that's under way does, which isn't always the chosen tool.
var held_tool = Tool.look

// True from a stroke that draws or cuts, until the world has been told of its release.
var is_on_lanes = false

// True if the game was paused when Start was pressed, and no tempo has been chosen since.
var starts_from_pause = false

pub fn choose_tool(chosen: Tool) { @tool = chosen }

pub fn choose_tempo(chosen: Tempo) { (@tempo, @starts_from_pause) = (chosen, false) }

pub fn give(order: Order) {
  if order is :draw(_) | :cut(_) { @is_on_lanes = true }
  ask(:order(order))
}

pub fn ask(request: Request) { @requests.push(request) }

pub fn start() {
  @starts_from_pause = @tempo == :paused
  ask(:start)
}

// Only a Start that the game accepts ends a pause.
pub fn begin_run() {
  if @starts_from_pause { choose_tempo(:dance) }
}

// Moving the view gives no order, since that would keep the carpenters away. The crosshair can move
// the view during a pointer's drag, which only the pointer ends.
pub fn release() {
  if @trail is none and replace(edit @is_on_lanes, false) { give(:release) }
}

pub fn take_requests() -> List<Request> { replace(edit @requests, []) }

pub fn press(event: PointerEvent) {
  @pointers.press(event)
  @held_tool = Tool.for_press(@tool, event.button, event.shift, @pointers.count())
  place = looking.lens.place_under(event.x, event.y)
  @trail = if @held_tool is :draw | :cut { Trail(event.id, place) } else { none }
}

pub fn move(event: PointerEvent) {
  // No part of a drag counts as a tap.
  claim before use_tool(stroke) { stroke.from != stroke.to }

  place = looking.lens.place_under(event.x, event.y)
  if @tool is :draw | :cut { looking.light_lantern(place) }
  moved = @pointers.move(event)
  if edit @trail is some(trail) {
    if trail.pointer != event.id { return }
    for stroke in trail.move(place, moved is none) { use_tool(stroke) }
    return
  }

  motion = moved else return
  if @held_tool == :look {
    looking.follow(motion)
    return
  }

  from = looking.lens.place_under(motion.x - motion.dx, motion.y - motion.dy)

  // A pen reports a move when only its pressure has changed.
  if from != place { use_tool(Stroke { from, to: place }) }
}

pub fn lift(event: PointerEvent) {
  is_tap = @pointers.lift(event)
  place = looking.lens.place_under(event.x, event.y)
  if end_trail(event) is some(trail) {
    for stroke in trail.lift(place, is_tap) { use_tool(stroke) }
  } else if is_tap {
    use_tool(Stroke { from: place, to: place })
  }

  release()
}

pub fn cancel(event: PointerEvent) {
  @pointers.cancel(event)
  _ = end_trail(event)
  release()
}

fn end_trail(event: PointerEvent) -> Trail? {
  if @trail?.pointer == event.id { @trail.take() } else { none }
}

fn use_tool(stroke: Stroke) { give(@held_tool.order(stroke)) }
