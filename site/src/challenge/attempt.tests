import json
import shading { vec2 }
import ../helpers { across_the_island, after_first_gale, drag, marked_bridge, near_bank, ring, tap }
import ../island/strokes { Stroke, stroke_along }
import ../ui/tools { Tool }
import ./bests { Best }
import ./helpers as challenge_helpers {
  lanes_and_purse, news_of, only_the_canal_banks, tap_lane, watch_to_the_end, with_ring_and_bridge,
}

test "while planning, no beat is played, and no wind or carpenters come" {
  var attempt = Attempt(:lost_bridge)
  expect lanes_and_purse(attempt) == (3569, 30) and attempt.world.town.hats.count_home() == 2
  expect attempt.world.gap?.people == 546

  // With no lane to the king, free play would have stalled at once.
  if each(true, false) { tap(edit attempt, :cut, vec2(0, 0)) }
  before = attempt.world.town
  attempt.obey(:gale)
  attempt.obey(:lay_out(:paved))
  tap(edit attempt, :gust, vec2(0, 0))
  for _ in 0..240 { attempt.step(0.25, :gallop) }
  expect attempt.stage == :planning and attempt.world.town == before and attempt.world.beats == 0
}

test "only new lanes cost or refund anything, and the purse follows Undo and Clear" {
  var attempt = Attempt(:lost_bridge)
  tap(edit attempt, :cut, vec2(0, 0))
  expect lanes_and_purse(attempt) == (3565, 30)
  tap(edit attempt, :draw, vec2(0.5, 0))
  expect lanes_and_purse(attempt) == (3566, 30)
  tap(edit attempt, :draw, vec2(0.25, 0.43))
  expect lanes_and_purse(attempt) == (3567, 29)
  tap(edit attempt, :cut, vec2(0.25, 0.43))
  expect lanes_and_purse(attempt) == (3566, 30)
  attempt.obey(:undo)
  expect lanes_and_purse(attempt) == (3567, 29)

  // The second one alters nothing, so it isn't a change.
  for _ in 0..2 { attempt.clear() }
  expect lanes_and_purse(attempt) == (3569, 30)
  attempt.obey(:undo)
  expect lanes_and_purse(attempt) == (3567, 29)
}

test "a long drag builds its first thirty lanes, and one Undo gives them all back" {
  var attempt = Attempt(:lost_bridge), free = after_first_gale()
  drag(edit attempt, :draw, across_the_island())
  drag(edit free, :draw, across_the_island())
  expect lanes_and_purse(attempt) == (3599, 0) and free.world.town.lanes.all().size == 3569 + 47

  isle = free.world.isle
  from_the_west = free.world.town.lanes.all()
    .filter(lane => not attempt.setup.lanes.join(lane.a, lane.b))
    .sorted_by(lane => isle.place_of(lane.a).x + isle.place_of(lane.b).x)
  expect attempt.plan.built == Set.of(from_the_west[..30])
  expect attempt.plan.built.all(lane => isle.spots[lane.b].quarter != :weavers)

  tap(edit attempt, :draw, marked_bridge)
  expect lanes_and_purse(attempt) == (3599, 0) and attempt.world.gap is not none
  attempt.obey(:undo)
  expect lanes_and_purse(attempt) == (3569, 30) and not attempt.can_undo()
}

test "a starting lane is redrawn even with an empty purse" {
  var attempt = Attempt(:lost_bridge)
  drag(edit attempt, :draw, across_the_island())
  tap(edit attempt, :cut, vec2(0, 0))
  tap(edit attempt, :draw, vec2(0.25, 0.43))
  expect lanes_and_purse(attempt) == (3595, 0)
  tap(edit attempt, :draw, vec2(0.5, 0))
  expect lanes_and_purse(attempt) == (3596, 0)
}

test "a drag that's released short of the far bank pays for its bridge then, if it can" {
  var attempt = Attempt(:lost_bridge)
  is_broke = each(true, false)
  if is_broke { drag(edit attempt, :draw, across_the_island()) }
  attempt.obey(:draw(Stroke { from: near_bank, to: vec2(18.4, -5.3) }))
  expect attempt.world.gap is not none
  attempt.obey(:release)
  expect lanes_and_purse(attempt) == if is_broke { (3599, 0) } else { (3570, 29) }
}

test "the marked bridge alone earns one star, and the king is the jam" {
  set_time_limit(3m)
  var attempt = Attempt(:lost_bridge)
  tap(edit attempt, :draw, marked_bridge)
  planned = attempt.world.town
  attempt.start()
  for _ in 0..4 { attempt.step(0.25, :dance) }
  tap(edit attempt, :draw, vec2(0.25, 0.43))
  tap(edit attempt, :cut, vec2(0, 0))
  attempt.obey(:undo)
  attempt.clear()
  expect attempt.world.town.lanes == planned.lanes and attempt.jam is none

  expect watch_to_the_end(edit attempt) == 2697 and attempt.challenge.stars_for(2697) == 1
  for _ in 0..480 { attempt.step(0.25, :gallop) }
  expect attempt.world.phase == :festival and attempt.world.town.hats.count_home() == 3571
  expect attempt.score() == 2697

  attempt.try_again()
  expect attempt.world.town == planned and attempt.world.beats == 0 and attempt.score() is none
  expect lanes_and_purse(attempt) == (3570, 29) and attempt.can_undo()
  jam = attempt.jam else panic("no jam is marked")
  expect jam.busiest.size == 5 and jam.busiest[0] == attempt.world.isle.king and jam.percent > 90

  // A run that's given up leaves the marks alone.
  attempt.start()
  attempt.step(0.25, :gallop)
  attempt.try_again()
  expect attempt.jam == jam and attempt.world.swaps.all(count => count == 0)
}

test "the swaps that are counted are the changes of hat that can be seen" {
  var attempt = with_ring_and_bridge(), seen = List.filled(3571, 0)
  attempt.start()
  for _ in 0..100 {
    before = attempt.world.town.hats
    attempt.step(0.0625, :dance)
    for person, hat in before.worn_by {
      if attempt.world.town.hats.worn_by[person] != hat { seen[person] += 1 }
    }
  }

  expect attempt.world.beats == 50 and attempt.world.swaps == seen
}

test "the same lanes give the same score, whatever the order of drawing and the tempo" {
  set_time_limit(3m)
  var attempt = with_ring_and_bridge()
  expect attempt.plan.purse() == 4
  expect watch_to_the_end(edit attempt) == 1578 and attempt.challenge.stars_for(1578) == 2

  (built, isle, jam) = (attempt.plan.built.keys(), attempt.world.isle, attempt.jam)
  attempt.try_again()
  attempt.clear()

  // A starting lane that's been cut and redrawn is no different either.
  for tool in [Tool.cut, :draw] { tap(edit attempt, tool, vec2(0.5, 0)) }
  for lane in reverse built {
    tap(edit attempt, :draw, isle.place_of(lane.a).mix(isle.place_of(lane.b), 0.5))
  }

  attempt.start()
  for frame in 0..200 { attempt.step(F32(frame % 7) / 30, Tempo.all[frame % 4]) }
  expect watch_to_the_end(edit attempt) == 1578 and attempt.jam == jam
}

test "the bridge that a drag is halfway along at the start is never built, even after Try again" {
  var attempt = Attempt(:lost_bridge)
  tap(edit attempt, :draw, marked_bridge)
  isle = attempt.world.isle
  site = stroke_along(Pair { a: 1272, b: 1273 }, isle)
  attempt.obey(:draw(Stroke { from: site.from, to: site.from.mix(site.to, 0.8) }))
  expect attempt.editor.pen is :waiting(_)

  attempt.start()
  if each(true, false) { attempt.try_again() }
  attempt.obey(:release)
  expect lanes_and_purse(attempt) == (3570, 29)
}

test "a skip holds the town still, and then ends as if it had been watched" {
  set_time_limit(3m)
  var attempt = with_ring_and_bridge()
  attempt.start()
  var watched = copy attempt
  skipped_at = each(0, 500)
  while attempt.world.beats < skipped_at { attempt.step(0.0625, :dance) }
  shown = attempt.world.town.hats
  while attempt.stage == :running {
    expect attempt.world.town.hats == shown and attempt.world.beats == skipped_at
    attempt.skip()
    attempt.step(0.02, :gallop)
    attempt.hurry()
  }

  expect attempt.score() == watch_to_the_end(edit watched) and attempt.jam == watched.jam
  expect attempt.world.phase == :festival and attempt.world.town == watched.world.town
}

test "Try again gives up a skip, and there's none without a run" {
  var attempt = with_ring_and_bridge()
  planned = attempt.world.town
  attempt.start()
  attempt.skip()
  attempt.hurry()
  attempt.try_again()
  attempt.skip()
  for _ in 0..200 { attempt.hurry() }
  expect attempt.stage == :planning and attempt.world.town == planned and attempt.jam is none
}

// ## The carpenters

test "their lanes stay after Try again, and one Undo takes them all back" {
  set_time_limit(3m)
  var attempt = Attempt(:landslide)
  attempt.start()
  while attempt.world.beats < 100 { attempt.step(0.0625, :dance) }
  attempt.try_again()
  expect lanes_and_purse(attempt) == (3570, 16) and attempt.world.gap is none
  attempt.obey(:undo)
  expect lanes_and_purse(attempt) == (3556, 30) and attempt.world.gap?.people == 1007
  expect not attempt.can_undo()

  attempt.start()
  attempt.skip()
  while attempt.stage == :running { attempt.hurry() }
  expect attempt.score() == 2630
  attempt.try_again()
  attempt.start()
  expect news_of(attempt).headline == "The hats are on their way!"
  expect watch_to_the_end(edit attempt) == 2630
}

test "their visit is a change of its own, even if Start comes in the middle of a drag" {
  set_time_limit(3m)
  var attempt = Attempt(:lost_bridge)
  places = ring()
  for k in 0..24 {
    attempt.obey(:draw(Stroke { from: places[k], to: places[k + 1] }))
  }

  if each(true, false) { attempt.obey(:release) }
  expect lanes_and_purse(attempt) == (3594, 5)
  expect watch_to_the_end(edit attempt) == 1578 and attempt.plan == with_ring_and_bridge().plan

  attempt.try_again()
  tap(edit attempt, :draw, vec2(0.25, 0.43))
  for left in [(3595, 4), (3594, 5), (3569, 30)] {
    attempt.obey(:undo)
    expect lanes_and_purse(attempt) == left
  }
}

test "they join a king who has no lanes, and Undo leaves him with none again" {
  set_time_limit(3m)
  var attempt = Attempt(:lost_bridge)
  tap(edit attempt, :cut, vec2(0, 0))
  expect lanes_and_purse(attempt) == (3565, 30)
  expect watch_to_the_end(edit attempt) == 2669 and attempt.repaired == 5
  attempt.try_again()
  attempt.obey(:undo)
  expect lanes_and_purse(attempt) == (3565, 30)
  expect attempt.world.town.lanes.exits[attempt.world.isle.king].is_empty()
}

// Spends the purse down to this on lanes in the north, where nobody is cut off.
fn spend_down_to(edit attempt: Attempt, left: Int) {
  for a in 20..attempt.world.isle.king {
    if attempt.plan.purse() > left and attempt.world.town.routes.connect(a, a + 1) {
      if attempt.world.town.lanes.are_neighbors(a, a + 1) {
        tap_lane(edit attempt, Pair { a, b: a + 1 })
      }
    }
  }

  expect attempt.plan.purse() == left
}

test "they come if the purse can just pay for their visit, and build nothing if it's one short" {
  var attempt = Attempt(:five_islands)
  left = each(4, 3, 0)
  spend_down_to(edit attempt, left)
  before = attempt
  attempt.start()
  if left == 4 {
    expect attempt.stage == :running and attempt.plan.purse() == 0 and attempt.world.gap is none
  } else {
    expect attempt.stage == :planning and not attempt.can_start()
    expect attempt.world.town == before.world.town and attempt.editor.past == before.editor.past
    expect news_of(attempt).headline.ends_with("! The purse can't pay for the carpenters.")
  }
}

test "they rebuild a starting lane even with an empty purse" {
  var attempt = Attempt(:high_street)
  drag(edit attempt, :draw, [vec2(3, -13), vec2(3, 13)])
  planned = attempt.plan
  tap(edit attempt, :cut, vec2(-0.5, 0))
  expect attempt.plan.purse() == 0 and attempt.world.gap is not none
  attempt.start()
  expect attempt.stage == :running and attempt.repaired == 1 and attempt.plan == planned
}

test "a visit rebuilds nearly a whole town without a flash, and its plan can be saved" {
  set_time_limit(3m)
  var attempt = Attempt(:narrow_bridges, plan: only_the_canal_banks())
  before = attempt.world.town.lanes.all().size
  attempt.start()
  expect attempt.world.town.lanes.all().size == before + 3285
  expect news_of(attempt).headline == "The carpenters built 3,285 lanes. The hats are on their way!"
  expect attempt.world.gap is none and attempt.world.roads.all.all(road => road.stain.glow == 0)
  best = Best { score: watch_to_the_end(edit attempt), plan: attempt.plan }
  expect Best.read(json.encode(best), :narrow_bridges) == best
}
