import shading { direction, vec2 }

test "with Draw or Cut, a press is a drag from 0.75, in any direction and however few pixels that is" {
  from = each(vec2(0, 0), vec2(5, 0), vec2(-37.7, 19.92))
  heading = direction(F32(each(0..12)) * 0.55)
  tool = each(Tool.draw, Tool.cut)
  (far, near) = (from + heading * 0.75, from + heading * 0.749)
  expect Press(1, tool, from).lift(far, true) == [Stroke { from, to: far }]
  expect Press(1, tool, from).lift(near, true) == [Stroke { from: near, to: near }]
  expect Press(1, tool, from).lift(near, false) == [Stroke { from, to: near }]
}

test "a finger that wanders off and comes back has only tapped" {
  var press = Press(1, :draw, vec2(0, 0))
  expect press.move(none, vec2(2, 0)).is_empty()
  expect press.lift(vec2(0.5, 0), true) == [Stroke { from: vec2(0.5, 0), to: vec2(0.5, 0) }]
}

test "a drag is its whole path, however late it's known to be one" (xs: List<u8>, slack: u8) {
  path = [vec2(0, 0)] + xs.map(x => vec2(F32(x % 4), 0)) + [vec2(0, 1)]
  var press = Press(1, :draw, path[0]), given = List<Stroke>()
  for k in 1..path.size - 1 {
    slid_from: Vec2? = if k <= slack % 8 { none } else { path[k - 1] }
    given.append(press.move(slid_from, path[k]))
  }

  given.append(press.lift(path[path.size - 1], xs.size <= slack % 8))
  steps = List.filled_by(path.size - 1, k => Stroke { from: path[k], to: path[k + 1] })
  expect given == steps.filter(step => step.from != step.to)
}

test "Gust goes by the pointer's pixels, so a moving view or a resting pen blows no hats" {
  (slid_from, place) = (vec2(7, 0), vec2(9, 0))
  var press = Press(1, :gust, vec2(0, 0))
  expect press.move(none, vec2(1, 1)).is_empty()
  expect press.move(slid_from, place) == [Stroke { from: slid_from, to: place }]
  expect press.move(place, place).is_empty()
  expect press.lift(vec2(20, 0), false).is_empty()
}

test "with Gust or Look, a press of a few pixels is a tap, however far that is in the town" {
  place = vec2(2, 0)
  var press = Press(1, each(Tool.gust, Tool.look), vec2(0, 0))
  expect press.move(none, place).is_empty()
  expect press.lift(place, true) == [Stroke { from: place, to: place }]
}
