// How the player is looking at the town: the part that's in view, the overlay and the lantern. None
// of it gives the game an order, since that would keep the carpenters away.
import shading { Vec2 }
import extra/gestures { Motion }
import ../camera { Camera }
import ../viewer { Overlay }

pub var lens = Camera {}
pub var overlay = Overlay.plain
pub var lantern: Vec2? = none

pub fn toggle_overlay(chosen: Overlay) {
  @overlay = if @overlay == chosen { :plain } else { chosen }
}

pub fn resize(width: F64, height: F64, toolbar_pixels: F64) {
  resized = Camera { ..@lens, width, height, toolbar_pixels }
  if resized != @lens { @lens = resized }
}

pub fn follow(motion: Motion) { @lens.follow(motion) }

pub fn center_on(place: Vec2) { @lens.center_on(place) }

pub fn zoom_by(scale: F64) {
  (x, y) = @lens.middle()
  @lens.follow(Motion { x, y, scale })
}

// It works over the purse's panel too, so it goes by the window's pixels.
pub fn turn_wheel(event: PointerEvent) {
  event.prevent_default()
  motion = gestures.wheel(event, always_zooms: true)
  @lens.follow(Motion { ..motion, x: event.client_x, y: event.client_y })
}

pub fn steer(event: KeyEvent) {
  // gestures leaves a key to whichever button has the focus, but ours have no use for these.
  unclaimed = KeyEvent { ..event, target_is_self: true }
  motion = gestures.key(unclaimed, @lens.width, @lens.height) else return
  (x, y) = @lens.middle()
  @lens.follow(Motion { ..motion, x, y })
}

// The lantern goes out when the pointer rests, so that it doesn't leave a hole in the picture.
pub action light_lantern(place: Vec2) {
  restart if running

  @lantern = place
  await sleep(2s)
  @lantern = none
}
