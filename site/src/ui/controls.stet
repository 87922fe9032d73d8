// What the player is doing: where they're looking, which tool they hold, and what they've asked
// for since the last frame.
import shading { Vec2 }
import extra/gestures { Motion }
import ../camera { Camera }
import ../game { Request }
import ../island/strokes { Stroke }
import ../orders { Order }
import ../viewer { Overlay }
import ../world/world { Tempo }
import ./tools { Tool }
import ./trail { Trail }

pub var lens = Camera {}
pub var tool = Tool.draw
pub var tempo = Tempo.dance
pub var overlay = Overlay.plain
pub var lantern: Vec2? = none

var requests: List<Request> = []
var pointers = gestures.Pointers()

// The press with Draw or Cut that's under way.
var trail: Trail? = none

// What the drag that's under way does, which isn't always the chosen tool.
var held_tool = Tool.look

// True from a stroke that draws or cuts, until the world has been told of its release.
var is_on_lanes = false

// True if the game was paused when Start was pressed, and no tempo has been chosen since.
var starts_from_pause = false

pub fn choose_tool(chosen: Tool) { @tool = chosen }

pub fn choose_tempo(chosen: Tempo) { (@tempo, @starts_from_pause) = (chosen, false) }

pub fn toggle_overlay(chosen: Overlay) {
  @overlay = if @overlay == chosen { :plain } else { chosen }
}

pub fn give(order: Order) {
  if order is :draw(_) | :cut(_) { @is_on_lanes = true }
  ask(:order(order))
}

pub fn ask(request: Request) { @requests.push(request) }

pub fn start() {
  @starts_from_pause = @tempo == :paused
  ask(:start)
}

// Only a Start that the game accepts ends a pause.
pub fn begin_run() {
  if @starts_from_pause { choose_tempo(:dance) }
}

// Moving the view gives no order, since that would keep the carpenters away. The crosshair can move
// the view during a pointer's drag, which only the pointer ends.
pub fn release() {
  if @trail is none and replace(edit @is_on_lanes, false) { give(:release) }
}

pub fn take_requests() -> List<Request> { replace(edit @requests, []) }

pub fn resize(width: F64, height: F64, toolbar: F64) {
  resized = Camera { ..@lens, width, height, toolbar }
  if resized != @lens { @lens = resized }
}

pub fn zoom_by(scale: F64) {
  (x, y) = @lens.middle()
  @lens.follow(Motion { x, y, scale })
}

// It works over the purse's panel too, so it goes by the window's pixels.
pub fn turn_wheel(event: PointerEvent) {
  event.prevent_default()
  motion = gestures.wheel(event, always_zooms: true)
  @lens.follow(Motion { ..motion, x: event.client_x, y: event.client_y })
}

pub fn steer(event: KeyEvent) {
  // gestures leaves a key to whichever button has the focus, but ours have no use for these.
  unclaimed = KeyEvent { ..event, target_is_self: true }
  motion = gestures.key(unclaimed, @lens.width, @lens.height) else return
  (x, y) = @lens.middle()
  @lens.follow(Motion { ..motion, x, y })
}

pub fn press(event: PointerEvent) {
  @pointers.press(event)
  @held_tool = Tool.for_press(@tool, event.button, event.shift, @pointers.count())
  place = @lens.place_under(event.x, event.y)
  @trail = if @held_tool is :draw | :cut { Trail(event.id, place) } else { none }
}

// The lantern goes out when the pointer rests, so that it doesn't leave a hole in the picture.
action light_lantern(place: Vec2) {
  restart if running

  @lantern = place
  await sleep(2s)
  @lantern = none
}

pub fn aim_at(place: Vec2) {
  @lens.center_on(place)
  if @tool is :draw | :cut { light_lantern(place) }
}

pub fn move(event: PointerEvent) {
  // No part of a drag counts as a tap.
  claim before use_tool(stroke) { stroke.from != stroke.to }

  place = @lens.place_under(event.x, event.y)
  if @tool is :draw | :cut { light_lantern(place) }
  moved = @pointers.move(event)
  if edit @trail is some(trail) {
    if trail.pointer != event.id { return }
    for stroke in trail.move(place, moved is none) { use_tool(stroke) }
    return
  }

  motion = moved else return
  if @held_tool == :look {
    @lens.follow(motion)
    return
  }

  from = @lens.place_under(motion.x - motion.dx, motion.y - motion.dy)

  // A pen reports a move when only its pressure has changed.
  if from != place { use_tool(Stroke { from, to: place }) }
}

pub fn lift(event: PointerEvent) {
  is_tap = @pointers.lift(event)
  place = @lens.place_under(event.x, event.y)
  if end_trail(event) is some(trail) {
    for stroke in trail.lift(place, is_tap) { use_tool(stroke) }
  } else if is_tap {
    use_tool(Stroke { from: place, to: place })
  }

  release()
}

pub fn cancel(event: PointerEvent) {
  @pointers.cancel(event)
  _ = end_trail(event)
  release()
}

fn end_trail(event: PointerEvent) -> Trail? {
  if @trail?.pointer == event.id { @trail.take() } else { none }
}

fn use_tool(stroke: Stroke) { give(@held_tool.order(stroke)) }
