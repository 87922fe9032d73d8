// Whole drags with Draw, as the world gets them.
import ./helpers { after_first_gale, draw_line, marked_lane }

test "a drag along the marked bridge builds it alone, in 1, 4 or 20 moves" {
  var world = after_first_gale()
  marked = marked_lane(world)
  expect world.town.lanes.all().size == 3569

  draw_line(
    edit world,
    world.isle.place_of(marked.a),
    world.isle.place_of(marked.b),
    each(1, 4, 20),
  )
  expect world.town.lanes.join(marked.a, marked.b)
  expect world.town.lanes.all().size == 3570 and world.gap is none
}
