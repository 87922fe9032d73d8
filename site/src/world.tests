import shading { vec2 }
import ./helpers { run_for }

test "the tempo sets how many beats are played" {
  (tempo, expected) =
    each((Tempo.paused, 0), (Tempo.stroll, 3), (Tempo.dance, 16), (Tempo.gallop, 80))
  var world = World(1)
  run_for(edit world, 10, :dance)
  before = world.beats
  run_for(edit world, 2, tempo)
  expect world.beats - before == expected
}

test "the first gale leaves the king in the baker's cap, and one quarter cut off" {
  var world = World(1)
  expect world.town.hats.count_home() == world.isle.population()
  run_for(edit world, 8, :dance)
  expect world.phase == :gale and world.beats == 0
  expect world.town.hats.worn_by[world.isle.king] == world.isle.baker
  expect world.town.hats.count_home() < 10
  expect world.roads.all.count(road => road.is_bridge) == 3
}

test "every gale scatters the hats, and wrecks all of one quarter's bridges and nothing else" {
  var world = World(1), pictures = Set<Picture>()
  for _ in 0..6 {
    world.obey(:lay_out(:paved))
    world.obey(:draw(Stroke { from: vec2(-30, -15), to: vec2(-30, 15) }))
    before = world.town.lanes.all()
    world.obey(:gale)
    pictures.add(world.picture)
    expect world.town.hats.count_home() < 10

    spots = world.isle.spots
    expect island.Quarter.all.any(
      unlucky => unlucky != :castle
        and world.town.lanes.all() == before.filter(
          lane => (spots[lane.a].quarter == unlucky) == (spots[lane.b].quarter == unlucky)
        )
    )
    expect world.gap is not none
  }

  expect pictures.size == 6
}

test "a stroke draws or cuts just the lanes that it's on, and moves no hat" {
  var world = World(1)
  world.obey(:gale)
  (king, worn) = (world.isle.king, world.town.hats)
  world.obey(:lay_out(:bare))
  world.obey(:draw(Stroke { from: vec2(0, 0), to: vec2(2, 0) }))
  expect world.town.lanes.all()
    == [Pair { a: king, b: king + 1 }, Pair { a: king + 1, b: king + 2 }]

  world.obey(:cut(Stroke { from: vec2(0.5, -1), to: vec2(0.5, 1) }))
  expect world.town.lanes.all() == [Pair { a: king + 1, b: king + 2 }]
  expect world.town.hats == worn
}

test "a tap in the middle of the ripple builds the bridge that it marks" {
  var world = World(1)
  world.obey(:gale)
  marked = world.gap?.lane else panic("no quarter is cut off")
  middle = world.isle.place_of(marked.a).mix(world.isle.place_of(marked.b), 0.5)
  world.obey(:draw(Stroke { from: middle, to: middle }))
  expect world.town.lanes.join(marked.a, marked.b)
}

test "a town that's connected holds a festival, and then a gale brings the next picture" {
  var world = World(1)
  run_for(edit world, 9, :dance)
  world.obey(:lay_out(:paved))
  while world.phase == :sorting { world.step(0.25, :gallop) }
  expect world.phase == :festival

  run_for(edit world, 60, :paused)
  expect world.phase == :festival
  run_for(edit world, 21, :dance)
  expect world.phase == :gale and world.picture == :ship
}

test "a gust mixes up the hats under it, and no others" {
  var world = World(1)
  eye = vec2(-25, 12)
  world.obey(:gust(Stroke { from: eye, to: eye }))
  expect world.isle.population() - world.town.hats.count_home() > 30
  for person, hat in world.town.hats.worn_by {
    expect hat == person or (world.isle.place_of(person) - eye).length() < 3.5
  }
}

test "after a pause, every hat is shown on the head that the rules say it's on" {
  var world = World(1)
  run_for(edit world, each(4, 12), :dance)
  world.obey(:gust(Stroke { from: vec2(-9, 0), to: vec2(9, 0) }))
  world.step(0.2, :dance)
  run_for(edit world, 6, :paused)
  for hat, wearer in world.town.hats.wearer_of {
    expect (world.wardrobe.looks[hat].place(world.progress) - world.isle.place_of(wearer)).length()
      < 0.001
  }
}

test "a hat that's swapped glides from one head to the other, and the rest keep still" {
  var world = World(1)
  run_for(edit world, 12, :dance)
  before = world.town.hats
  world.step(0.125, :dance)
  expect world.town.hats != before
  for hat, look in world.wardrobe.looks {
    from = world.isle.place_of(before.wearer_of[hat])
    to = world.isle.place_of(world.town.hats.wearer_of[hat])
    expect (look.place(0) - from).length() < 0.001 and (look.place(1) - to).length() < 0.001
    expect (look.place(0.5) - from.mix(to, 0.5)).length() < if from == to { 0.001 } else { 0.26 }
  }
}

test "if nobody mends the bridge, the carpenters do, but only once the town has stalled" {
  set_time_limit(2m)
  var world = World(1)
  while world.phase != :stalled { world.step(0.25, :gallop) }
  run_for(edit world, 11, :gallop)
  expect world.gap is some(gap) and world.isle.is_bridge(gap.lane) and gap.people > 400

  run_for(edit world, 2, :gallop)
  expect world.gap is none and world.phase == :sorting
  while world.phase == :sorting { world.step(0.25, :gallop) }
  expect world.phase == :festival
}

fn random_order(edit rng: Rng) -> Order {
  ends = List.filled_by(2, _ => vec2(F32(rng.between(-60, 60)), F32(rng.between(-35, 35))))
  stroke = Stroke { from: ends[0], to: ends[rng.below(2)] }
  match rng.below(20) {
    0 => :gale
    1 => :lay_out(Layout.all[rng.below(3)])
    2..=4 => :follow(stroke.to)
    5..=8 => :gust(stroke)
    9..=12 => :cut(stroke)
    else => :draw(stroke)
  }
}

test "after any meddling, the town comes to rest with every hat home that has a way there" {
  set_time_limit(5m)
  seed = each(0..4)
  var world = World(seed), rng = random.new(seed)
  for _ in 0..120 {
    world.obey(random_order(edit rng))
    world.step(0.25, Tempo.all[rng.below(4)])
    _ = world.followed_way()
  }

  while not world.town.is_at_rest() { world.step(0.25, :gallop) }
  for hat, wearer in world.town.hats.wearer_of {
    expect wearer == hat or not world.town.routes.connect(wearer, hat)
  }
}
