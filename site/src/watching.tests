import shading { vec2 }
import ./challenge/helpers { with_ring_and_bridge }
import ./island/strokes { Stroke }

// These show that the proof's conditions can really be met.
test "a connected town that's only watched goes from a gale to a festival, and heals after a gust" {
  frames = List.filled(400, Frame { seconds: 0.25, tempo: :gallop })
  var free = FreePlay(1)
  free.obey(:gale)
  free.obey(:lay_out(:paved))
  watch(edit free, frames)
  expect free.world.phase == :festival and free.world.town.hats.count_home() == 3571

  free.obey(:gust(Stroke { from: vec2(-30, 0), to: vec2(30, 0) }))
  watch(edit free, frames[..1])
  expect free.world.phase == :sorting
  watch(edit free, frames)
  expect free.world.phase == :festival and free.world.town.hats.count_home() == 3571
}

test "a town that has no lanes stalls as soon as the gale is over" {
  var free = FreePlay(1)
  free.obey(:gale)
  free.obey(:lay_out(:bare))
  watch(edit free, List.filled(24, Frame { seconds: 0.25, tempo: :dance }))
  expect free.world.phase == :stalled and free.world.beats == 0
}

test "the town keeps the same time on a slow screen and a fast one" {
  rate = each(10, 60, 240)
  var free = FreePlay(1)
  free.obey(:gale)
  watch(edit free, List.filled(24, Frame { seconds: 0.25, tempo: :dance }))
  watch(edit free, List.filled(rate * 11 / 10, Frame { seconds: 1 / F32(rate), tempo: :dance }))

  // The first beat comes at once, and then there are eight a second.
  expect free.world.beats == 9
}

test "a challenge's run that's only watched is finished" {
  var attempt = with_ring_and_bridge()
  attempt.start()
  watch_run(edit attempt, List.filled(200, Frame { seconds: 0.25, tempo: :gallop }))
  expect attempt.score() == 1578 and attempt.world.town.hats.count_home() == 3571
}
