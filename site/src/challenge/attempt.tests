import shading { vec2 }
import ../helpers as free_play
import ../island/strokes { Stroke }
import ./helpers { across_the_island, draw_through, lanes_and_purse, marked_bridge, tap }

test "while planning, no beat is played, and no wind or carpenters come" {
  var attempt = Attempt(:lost_bridge)
  expect lanes_and_purse(attempt) == (3569, 30) and attempt.world.town.hats.count_home() == 2
  expect attempt.world.gap?.people == 546

  // With no lane to the king, free play would have stalled at once.
  if each(true, false) { tap(edit attempt, :cut, vec2(0, 0)) }
  before = attempt.world.town
  attempt.obey(:gale)
  attempt.obey(:lay_out(:paved))
  tap(edit attempt, :gust, vec2(0, 0))
  for _ in 0..240 { attempt.step(0.25) }
  expect attempt.world.town == before and attempt.world.beats == 0
}

test "only new lanes cost or refund anything, and the purse follows Undo and Clear" {
  var attempt = Attempt(:lost_bridge)
  tap(edit attempt, :cut, vec2(0, 0))
  expect lanes_and_purse(attempt) == (3565, 30)
  tap(edit attempt, :draw, vec2(0.5, 0))
  expect lanes_and_purse(attempt) == (3566, 30)
  tap(edit attempt, :draw, vec2(0.25, 0.43))
  expect lanes_and_purse(attempt) == (3567, 29)
  tap(edit attempt, :cut, vec2(0.25, 0.43))
  expect lanes_and_purse(attempt) == (3566, 30)
  attempt.obey(:undo)
  expect lanes_and_purse(attempt) == (3567, 29)

  // The second one alters nothing, so it isn't a change.
  for _ in 0..2 { attempt.clear() }
  expect lanes_and_purse(attempt) == (3569, 30)
  attempt.obey(:undo)
  expect lanes_and_purse(attempt) == (3567, 29)
}

test "a long drag builds its first thirty lanes, and one Undo gives them all back" {
  var attempt = Attempt(:lost_bridge), free = free_play.after_first_gale()
  draw_through(edit attempt, across_the_island())
  free_play.draw_line(edit free, vec2(-36, -10), vec2(36, -10), 20)
  expect lanes_and_purse(attempt) == (3599, 0) and free.town.lanes.all().size == 3569 + 47

  isle = free.isle
  from_the_west = free.town.lanes.all()
    .filter(lane => not attempt.start.lanes.join(lane.a, lane.b))
    .sorted_by(lane => isle.place_of(lane.a).x + isle.place_of(lane.b).x)
  expect attempt.plan.built == Set.of(from_the_west[..30])
  expect attempt.plan.built.all(lane => isle.spots[lane.b].quarter != :weavers)

  tap(edit attempt, :draw, marked_bridge)
  expect lanes_and_purse(attempt) == (3599, 0) and attempt.world.gap is not none
  attempt.obey(:undo)
  expect lanes_and_purse(attempt) == (3569, 30) and not attempt.can_undo()
}

test "a starting lane is redrawn even with an empty purse" {
  var attempt = Attempt(:lost_bridge)
  draw_through(edit attempt, across_the_island())
  tap(edit attempt, :cut, vec2(0, 0))
  tap(edit attempt, :draw, vec2(0.25, 0.43))
  expect lanes_and_purse(attempt) == (3595, 0)
  tap(edit attempt, :draw, vec2(0.5, 0))
  expect lanes_and_purse(attempt) == (3596, 0)
}

test "a drag that's released short of the far bank pays for its bridge then, if it can" {
  var attempt = Attempt(:lost_bridge)
  is_broke = each(true, false)
  if is_broke { draw_through(edit attempt, across_the_island()) }
  attempt.obey(:draw(Stroke { from: free_play.near_bank, to: vec2(18.4, -5.3) }))
  expect attempt.world.gap is not none
  attempt.obey(:release)
  expect lanes_and_purse(attempt) == if is_broke { (3599, 0) } else { (3570, 29) }
}
