import ../camera { Camera }
import ../viewer { Viewer }

test "the toss spreads from the king in a ring, reaches everyone, and comes again" {
  var world = World(1)
  for _ in 0..8 { world.step(0.25, :paused) }
  quiet = Sight(world, Camera {}, Viewer {}, 800)
  for hat, spot in world.isle.spots {
    resting = sprite_for(hat, world, quiet).at

    // The wave passes twelve people a second, and a hat is in the air for just over half a second.
    arrival = spot.at.length() / 12
    for (delay, is_up) in [
      (F32(0.3), true), (F32(0.6), false), (F32(6.99), false), (F32(7.3), true),
    ] {
      rise =
        resting - sprite_for(hat, world, Sight { ..quiet, festival_seconds: arrival + delay }).at
      expect rise.x == 0 and if is_up { 0.69 < rise.y < 1.31 } else { rise.y == 0 }
    }
  }
}

test "each hat is drawn exactly once, at rest, in a gale and while they're being swapped" {
  var world = World(1)
  for _ in 0..each(0, 16, 60) { world.step(0.25, :dance) }
  layers = Layers(world)
  every_hat: List<Hat> = List.filled_by(3571, hat => hat)
  expect (layers.common + layers.royal).sorted() == every_hat
}
