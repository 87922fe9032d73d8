test "after a challenge, free play begins afresh, and its first picture takes 3,256 beats" {
  set_time_limit(3m)
  var played = Game()
  played.obey(:pick(:lost_bridge, Plan()))
  played.obey(:free_play)
  for request in [Request.clear, :start, :skip, :try_again] { played.obey(request) }
  while played.world().phase != :festival { played.step(0.25, :gallop) }
  expect played.world().beats == 3256 and played.world().picture == :king
}
