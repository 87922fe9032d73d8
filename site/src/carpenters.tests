import random
import shading { vec2 }
import ./challenge/attempt { Attempt }
import ./challenge/helpers as challenge_helpers { watch_to_the_end }
import ./free_play { FreePlay }
import ./helpers { after_first_gale, marked_lane, run_for, tap }
import ./island/streets { Layout }
import ./island/strokes { Stroke }
import ./rules/lanes { Lanes }
import ./world/world { World }

// It floods the lanes, so that it owes nothing to the tree of routes.
fn count_groups(laid: Lanes) -> Int {
  var seen = Set<Person>(), groups = 0
  for first in 0..laid.population() {
    if seen.has(first) { continue }
    groups += 1
    var waiting: List<Person> = [first]
    while waiting.pop() is some(person) {
      seen.add(person)
      waiting.append(laid.exits[person].filter(other => not seen.has(other)))
    }
  }

  groups
}

// Watches at a gallop until the festival, which has to come within five minutes. Returns how many
// lanes were built at each visit.
fn watch_to_festival(edit free: FreePlay) -> List<Int> {
  var visits = List<Int>()
  for _ in 0..5 * 60 * 4 {
    before = free.world.roads.all.size
    free.step(0.25, :gallop)
    if free.world.roads.all.size != before { visits.push(free.world.roads.all.size - before) }
    if free.world.phase == :festival { break }
  }

  expect free.world.phase == :festival
  visits
}

test "one visit heals a slash across the old town, and the festival comes within five minutes" {
  set_time_limit(5m)
  var free = after_first_gale()
  free.obey(:cut(Stroke { from: vec2(2.2, -30), to: vec2(2.3, 30) }))
  expect free.world.town.lanes.all().size == 3480 and count_groups(free.world.town.lanes) == 91
  expect watch_to_festival(edit free) == [90]
}

test "a town with no lanes is connected after twelve seconds, without a flash" {
  set_time_limit(5m)
  var free = after_first_gale()
  free.obey(:lay_out(:bare))
  picked = free.world.time
  run_for(edit free, 11, :gallop)
  expect free.world.town.lanes.all().is_empty()

  for _ in 0..2 * 4 {
    free.step(0.25, :stroll)
    expect free.world.roads.all.all(road => road.stain.glow < 0.5)
  }

  expect free.world.town.lanes.all().size == 3570 and count_groups(free.world.town.lanes) == 1
  expect watch_to_festival(edit free).is_empty() and free.world.time - picked < 300.0
}

test "a visit joins any town with the fewest lanes, and leaves its lanes and hats alone" {
  set_time_limit(5m)
  (layout, slashes) = (each(Layout.old_town, Layout.maze, Layout.paved), each(1, 6, 40))
  var free = FreePlay(slashes), rng = random.new(slashes)
  free.obey(:lay_out(layout))
  free.obey(:gale)
  for _ in 0..slashes {
    ends = List.filled_by(2, _ => vec2(F32(rng.between(-45, 45)), F32(rng.between(-25, 25))))
    free.obey(:cut(Stroke { from: ends[0], to: ends[1] }))
  }

  while free.world.phase != :stalled { free.step(0.25, :gallop) }
  (before, marked) = (free.world.town, marked_lane(free.world))
  run_for(edit free, 12, :gallop)
  after = free.world.town.lanes
  expect count_groups(after) == 1 and after.join(marked.a, marked.b)
  expect after.all().size == before.lanes.all().size + count_groups(before.lanes) - 1
  expect before.lanes.all().all(lane => after.join(lane.a, lane.b))
  expect free.world.town.hats == before.hats

  // A few new lanes light up, as a stroke's do, but hundreds don't.
  built = count_groups(before.lanes) - 1
  expect free.world.roads.all.count(road => road.stain.glow > 0.08)
    == if built > 100 { 0 } else { built }
}

test "in the same town, a challenge's carpenters and free play's choose different bridges" {
  set_time_limit(5m)
  var attempt = Attempt(:lost_bridge), free = after_first_gale()
  tap(edit attempt, :cut, vec2(0, 0))
  tap(edit free, :cut, vec2(0, 0))
  before = free.world.town.lanes
  to_the_king: List<Pair> = [
    Pair { a: 1709, b: 1785 },
    Pair { a: 1784, b: 1785 },
    Pair { a: 1785, b: 1786 },
    Pair { a: 1785, b: 1860 },
  ]

  expect watch_to_the_end(edit attempt) == 2669 and attempt.plan.purse() == 28
  expect lanes_since(before, attempt.world) == Set.of(to_the_king + [Pair { a: 1423, b: 1424 }])

  expect watch_to_festival(edit free) == [5] and free.world.beats == 3151
  expect lanes_since(before, free.world) == Set.of(to_the_king + [Pair { a: 970, b: 971 }])
}

fn lanes_since(before: Lanes, world: World) -> Set<Pair> {
  Set.of(world.town.lanes.all().filter(lane => not before.join(lane.a, lane.b)))
}
