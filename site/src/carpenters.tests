import random
import shading { vec2 }
import ./helpers { after_first_gale, marked_lane, run_for }
import ./island/streets { Layout }
import ./island/strokes { Stroke }
import ./rules/lanes { Lanes }
import ./world { World }

// It floods the lanes, so that it owes nothing to the tree of routes.
fn count_groups(laid: Lanes) -> Int {
  var seen = Set<Person>(), groups = 0
  for first in 0..laid.population() {
    if seen.has(first) { continue }
    groups += 1
    var waiting: List<Person> = [first]
    while waiting.pop() is some(person) {
      seen.add(person)
      waiting.append(laid.exits[person].filter(other => not seen.has(other)))
    }
  }

  groups
}

// Watches at a gallop until the festival, which has to come within five minutes. Returns how many
// lanes were built at each visit.
fn watch_to_festival(edit world: World) -> List<Int> {
  var visits = List<Int>()
  for _ in 0..5 * 60 * 4 {
    before = world.roads.all.size
    world.step(0.25, :gallop)
    if world.roads.all.size != before { visits.push(world.roads.all.size - before) }
    if world.phase == :festival { break }
  }

  expect world.phase == :festival
  visits
}

test "one visit heals a slash across the old town, and the festival comes within five minutes" {
  set_time_limit(5m)
  var world = after_first_gale()
  world.obey(:cut(Stroke { from: vec2(2.2, -30), to: vec2(2.3, 30) }))
  expect world.town.lanes.all().size == 3480 and count_groups(world.town.lanes) == 91
  expect watch_to_festival(edit world) == [90]
}

test "a town with no lanes is connected after twelve seconds, without a flash" {
  set_time_limit(5m)
  var world = after_first_gale()
  world.obey(:lay_out(:bare))
  picked = world.time
  run_for(edit world, 11, :gallop)
  expect world.town.lanes.all().is_empty()

  for _ in 0..2 * 4 {
    world.step(0.25, :stroll)
    expect world.roads.all.all(road => road.stain.glow < 0.5)
  }

  expect world.town.lanes.all().size == 3570 and count_groups(world.town.lanes) == 1
  expect watch_to_festival(edit world).is_empty() and world.time - picked < 300.0
}

test "a visit joins any town with the fewest lanes, and leaves its lanes and hats alone" {
  set_time_limit(5m)
  (layout, slashes) = (each(Layout.old_town, Layout.maze, Layout.paved), each(1, 6, 40))
  var world = World(slashes), rng = random.new(slashes)
  world.obey(:lay_out(layout))
  world.obey(:gale)
  for _ in 0..slashes {
    ends = List.filled_by(2, _ => vec2(F32(rng.between(-45, 45)), F32(rng.between(-25, 25))))
    world.obey(:cut(Stroke { from: ends[0], to: ends[1] }))
  }

  while world.phase != :stalled { world.step(0.25, :gallop) }
  (before, marked) = (world.town, marked_lane(world))
  run_for(edit world, 12, :gallop)
  after = world.town.lanes
  expect count_groups(after) == 1 and after.join(marked.a, marked.b)
  expect after.all().size == before.lanes.all().size + count_groups(before.lanes) - 1
  expect before.lanes.all().all(lane => after.join(lane.a, lane.b))
  expect world.town.hats == before.hats

  // A few new lanes light up, as a stroke's do, but hundreds don't.
  built = count_groups(before.lanes) - 1
  expect world.roads.all.count(road => road.stain.glow > 0.08)
    == if built > 100 { 0 } else { built }
}
