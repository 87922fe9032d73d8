import ../helpers { after_first_gale }

test "the first challenge is the town as the first gale leaves a fresh page" {
  fresh = after_first_gale()
  start = Challenge.lost_bridge.start(fresh.isle)
  expect fresh.beats == 0 and start.hats == fresh.town.hats and start.lanes == fresh.town.lanes
  expect Challenge.lost_bridge.picture == fresh.picture
}
