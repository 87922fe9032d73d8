import shading { vec2 }
import ../camera { Camera }
import ../island/strokes { Stroke }
import ../viewer { Viewer }

test "the ring on a followed hat flies with it in a gust, unless motion is reduced" {
  var world = World(1)
  world.obey(:follow(vec2(5, 0)))
  world.obey(:gust(Stroke { from: vec2(3, 0), to: vec2(6.5, 0) }))
  for _ in 0..2 { world.step(0.25, :paused) }
  head = world.isle.place_of(world.town.hats.wearer_of[world.followed])
  reduces_motion = each(true, false)
  rings = mark_followed(world, Sight(world, Camera {}, Viewer { reduces_motion }, 800))
  expect ((rings[0].at - head).length() < 0.001) == reduces_motion
}
