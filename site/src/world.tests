fn run_for(edit world: World, seconds: Int, tempo: Tempo) {
  for _ in 0..seconds * 4 { world.step(0.25, tempo) }
}

test "the tempo sets how many beats are played" {
  (tempo, expected) =
    each((Tempo.paused, 0), (Tempo.stroll, 3), (Tempo.dance, 16), (Tempo.gallop, 80))
  var world = World(1)
  run_for(edit world, 10, :dance)
  before = world.beats
  run_for(edit world, 2, tempo)
  expect world.beats - before == expected
}
