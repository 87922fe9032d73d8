// What the player is doing: where they're looking, and what their pointer means.
import extra/gestures { Motion }
import ../camera { Camera }

pub var lens = Camera {}

var pointers = gestures.Pointers()

pub fn resize(width: F64, height: F64) {
  if (width, height) != (@lens.width, @lens.height) { @lens = Camera { ..@lens, width, height } }
}

pub fn zoom_by(scale: F64) {
  @lens.follow(Motion { x: @lens.width / 2.0, y: @lens.height / 2.0, scale })
}

pub fn turn_wheel(event: PointerEvent) {
  event.prevent_default()
  @lens.follow(gestures.wheel(event, always_zooms: true))
}

pub fn press(event: PointerEvent) { @pointers.press(event) }

pub fn move(event: PointerEvent) {
  if @pointers.move(event) is some(motion) { @lens.follow(motion) }
}

pub fn lift(event: PointerEvent) { @pointers.lift(event) }

pub fn cancel(event: PointerEvent) { @pointers.cancel(event) }
