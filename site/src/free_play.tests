import random { Rng }
import shading { vec2 }
import ./art/pictures { Picture }
import ./helpers { run_for }
import ./island/island
import ./island/strokes { Stroke }

test "the tempo sets how many beats are played" {
  (tempo, expected) =
    each((Tempo.paused, 0), (Tempo.stroll, 3), (Tempo.dance, 16), (Tempo.gallop, 80))
  var free = FreePlay(1)
  run_for(edit free, 10, :dance)
  before = free.world.beats
  run_for(edit free, 2, tempo)
  expect free.world.beats - before == expected
}

test "the first gale leaves the king in the baker's cap, and one quarter cut off" {
  var free = FreePlay(1)
  expect free.world.town.hats.count_home() == free.world.isle.population()
  run_for(edit free, 8, :dance)
  expect free.world.phase == :gale and free.world.beats == 0
  expect free.world.town.hats.worn_by[free.world.isle.king] == free.world.isle.baker
  expect free.world.town.hats.count_home() < 10
  expect free.world.roads.all.count(road => road.is_bridge) == 3
}

test "every gale scatters the hats, and wrecks all of one quarter's bridges and nothing else" {
  var free = FreePlay(1), pictures = Set<Picture>()
  for _ in 0..6 {
    free.obey(:lay_out(:paved))
    free.obey(:draw(Stroke { from: vec2(-30, -15), to: vec2(-30, 15) }))
    before = free.world.town.lanes.all()
    free.obey(:gale)
    pictures.add(free.world.picture)
    expect free.world.town.hats.count_home() < 10

    spots = free.world.isle.spots
    expect island.Quarter.all.any(
      unlucky => unlucky != :castle
        and free.world.town.lanes.all() == before.filter(
          lane => (spots[lane.a].quarter == unlucky) == (spots[lane.b].quarter == unlucky)
        )
    )
    expect free.world.gap is not none
  }

  expect pictures.size == 6
}

test "a stroke draws or cuts just the lanes that it's on, and moves no hat" {
  var free = FreePlay(1)
  free.obey(:gale)
  (king, worn) = (free.world.isle.king, free.world.town.hats)
  free.obey(:lay_out(:bare))
  free.obey(:draw(Stroke { from: vec2(0, 0), to: vec2(2, 0) }))
  expect free.world.town.lanes.all()
    == [Pair { a: king, b: king + 1 }, Pair { a: king + 1, b: king + 2 }]

  free.obey(:cut(Stroke { from: vec2(0.5, -1), to: vec2(0.5, 1) }))
  expect free.world.town.lanes.all() == [Pair { a: king + 1, b: king + 2 }]
  expect free.world.town.hats == worn
}

test "a tap in the middle of the ripple builds the bridge that it marks" {
  var free = FreePlay(1)
  free.obey(:gale)
  marked = free.world.gap?.lane else panic("no quarter is cut off")
  middle = free.world.isle.place_of(marked.a).mix(free.world.isle.place_of(marked.b), 0.5)
  free.obey(:draw(Stroke { from: middle, to: middle }))
  expect free.world.town.lanes.join(marked.a, marked.b)
}

test "a town that's connected holds a festival, and then a gale brings the next picture" {
  var free = FreePlay(1)
  run_for(edit free, 9, :dance)
  free.obey(:lay_out(:paved))
  while free.world.phase == :sorting { free.step(0.25, :gallop) }
  expect free.world.phase == :festival

  run_for(edit free, 60, :paused)
  expect free.world.phase == :festival
  run_for(edit free, 21, :dance)
  expect free.world.phase == :gale and free.world.picture == :ship
}

test "a gust mixes up the hats under it, and no others" {
  var free = FreePlay(1)
  eye = vec2(-25, 12)
  free.obey(:gust(Stroke { from: eye, to: eye }))
  expect free.world.isle.population() - free.world.town.hats.count_home() > 30
  for person, hat in free.world.town.hats.worn_by {
    expect hat == person or (free.world.isle.place_of(person) - eye).length() < 3.5
  }
}

test "after a pause, every hat is shown on the head that the rules say it's on" {
  var free = FreePlay(1)
  run_for(edit free, each(4, 12), :dance)
  free.obey(:gust(Stroke { from: vec2(-9, 0), to: vec2(9, 0) }))
  free.step(0.2, :dance)
  run_for(edit free, 6, :paused)
  for hat, wearer in free.world.town.hats.wearer_of {
    expect (
      free.world.wardrobe.looks[hat].place(free.world.progress) - free.world.isle.place_of(wearer)
    ).length() < 0.001
  }
}

test "a hat that's swapped glides from one head to the other, and the rest keep still" {
  var free = FreePlay(1)
  run_for(edit free, 12, :dance)
  before = free.world.town.hats
  free.step(0.125, :dance)
  expect free.world.town.hats != before
  for hat, look in free.world.wardrobe.looks {
    from = free.world.isle.place_of(before.wearer_of[hat])
    to = free.world.isle.place_of(free.world.town.hats.wearer_of[hat])
    expect (look.place(0) - from).length() < 0.001 and (look.place(1) - to).length() < 0.001
    expect (look.place(0.5) - from.mix(to, 0.5)).length() < if from == to { 0.001 } else { 0.26 }
  }
}

test "if nobody mends the bridge, the carpenters do, but only once the town has stalled" {
  set_time_limit(2m)
  var free = FreePlay(1)
  while free.world.phase != :stalled { free.step(0.25, :gallop) }
  run_for(edit free, 11, :gallop)
  expect free.world.gap is some(gap) and free.world.isle.is_bridge(gap.lane) and gap.people > 400

  run_for(edit free, 2, :gallop)
  expect free.world.gap is none and free.world.phase == :sorting
  while free.world.phase == :sorting { free.step(0.25, :gallop) }
  expect free.world.phase == :festival
}

fn random_order(edit rng: Rng) -> Order {
  ends = List.filled_by(2, _ => vec2(F32(rng.between(-60, 60)), F32(rng.between(-35, 35))))
  stroke = Stroke { from: ends[0], to: ends[rng.below(2)] }
  match rng.below(20) {
    0 => :gale
    1 => :lay_out(Layout.all[rng.below(3)])
    2..=4 => :follow(stroke.to)
    5..=8 => :gust(stroke)
    9..=12 => :cut(stroke)
    else => :draw(stroke)
  }
}

test "after any meddling, the town comes to rest with every hat home that has a way there" {
  set_time_limit(5m)
  seed = each(0..4)
  var free = FreePlay(seed), rng = random.new(seed)
  for _ in 0..120 {
    free.obey(random_order(edit rng))
    free.step(0.25, Tempo.all[rng.below(4)])
    _ = free.world.followed_way()
  }

  while not free.world.town.is_at_rest() { free.step(0.25, :gallop) }
  for hat, wearer in free.world.town.hats.wearer_of {
    expect wearer == hat or not free.world.town.routes.connect(wearer, hat)
  }
}
