import shading { direction, vec2 }

test "a press is a drag from 0.75, in any direction and however few pixels that is" {
  from = each(vec2(0, 0), vec2(5, 0), vec2(-37.7, 19.92))
  heading = direction(F32(each(0..12)) * 0.55)
  (far, near) = (from + heading * 0.75, from + heading * 0.749)
  expect Trail(1, from).lift(far, true) == [Stroke { from, to: far }]
  expect Trail(1, from).lift(near, true) == [Stroke { from: near, to: near }]
  expect Trail(1, from).lift(near, false) == [Stroke { from, to: near }]
}

test "a finger that wanders off and comes back has only tapped" {
  var trail = Trail(1, vec2(0, 0))
  expect trail.move(vec2(2, 0), true).is_empty()
  expect trail.lift(vec2(0.5, 0), true) == [Stroke { from: vec2(0.5, 0), to: vec2(0.5, 0) }]
}

test "a drag is its whole path, however late it's known to be one" (xs: List<u8>, slack: u8) {
  path = [vec2(0, 0)] + xs.map(x => vec2(F32(x % 4), 0)) + [vec2(0, 1)]
  var trail = Trail(1, path[0]), given = List<Stroke>()
  for k in 1..path.size - 1 { given.append(trail.move(path[k], k <= slack % 8)) }
  given.append(trail.lift(path[path.size - 1], xs.size <= slack % 8))
  steps = List.filled_by(path.size - 1, k => Stroke { from: path[k], to: path[k + 1] })
  expect given == steps.filter(step => step.from != step.to)
}
