// The keyboard's pointer. It's a button that only shows while it has the focus.
import icons { Icon }
import shading { Vec2, vec2 }
import extra/gestures
import ../island/strokes { Stroke }
import ./controls
import ./looking
import ./pointer

// A press is fine enough to pick out one lane, and a key that's held soon crosses the town.
const press_step: F32 = 0.25
const held_step: F32 = 0.75

table heading(key: Str) -> Vec2 {
  "ArrowLeft"  => vec2(-1, 0)
  "ArrowRight" => vec2(1, 0)
  "ArrowUp"    => vec2(0, -1)
  "ArrowDown"  => vec2(0, 1)
  else         => vec2(0, 0)
}

fn near_crowd(place: Vec2) -> Vec2 { vec2(place.x.clamp(-42, 42), place.y.clamp(-24, 24)) }

pub view Crosshair() {
  var at = vec2(0, 0)
  live pixel = looking.lens.pixel_of(@at)

  fn come_into_view() {
    lens = looking.lens
    if not (0.0 < @pixel.0 < lens.width and 0.0 < @pixel.1 < lens.height) {
      @at = lens.place_under(lens.width / 2.0, lens.height / 2.0)
    }
  }

  // It takes over the keys that steer the view, and has the view keep up with it.
  fn steer(event: KeyEvent) {
    motion = gestures.key(event, looking.lens.width, looking.lens.height) else return
    event.stop_propagation()
    if not event.shift { end_drag() }
    from = @at
    to = near_crowd(from + heading(event.key) * if event.repeat { held_step } else { press_step })
    if event.shift and motion.scale == 1.0 and from != to { drag_one_step(Stroke { from, to }) }
    @at = to
    looking.zoom_by(motion.scale)
    looking.center_on(to)
    if controls.tool.changes_lanes() { looking.light_lantern(to) }
  }

  <button
    class="crosshair"
    aria-label="Use the tool here"
    data-tip="Arrows aim, Enter taps, and Shift with an arrow drags"
    style.left="{@pixel.0}px"
    style.top="{@pixel.1}px"
    on.focus={come_into_view()}
    on.keydown={steer(event)}
    on.keyup={if event.key == "Shift" { end_drag() }}
    on.blur={end_drag()}
    on.click={tap(@at)}
  >
    <Icon name={icons.crosshair}/>
  </button>
}

fn drag_one_step(stroke: Stroke) {
  use_tool(stroke)
  controls.give(:end_change)
}

// The crosshair can move the view during a pointer's drag, and mustn't end that one.
fn end_drag() {
  if not pointer.is_on_lanes() { controls.lift_pen() }
}

// A tap is no part of any drag, even if Shift is still down.
fn tap(place: Vec2) {
  end_drag()
  use_tool(Stroke { from: place, to: place })
  end_drag()
}

fn use_tool(stroke: Stroke) { controls.give(controls.tool.order(stroke)) }
