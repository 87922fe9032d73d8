import random { Rng }
import shading { Vec2, direction, vec2 }
import ../free_play { FreePlay }
import ../helpers { after_first_gale, drag, line, marked_lane }

test "a drag along the marked bridge builds it alone, in 1, 4 or 20 moves" {
  var free = after_first_gale()
  marked = marked_lane(free.world)
  expect free.world.town.lanes.all().size == 3569

  (near, far) = (free.world.isle.place_of(marked.a), free.world.isle.place_of(marked.b))
  drag(edit free, :draw, line(near, far, each(1, 4, 20)))
  expect free.world.town.lanes.join(marked.a, marked.b)
  expect free.world.town.lanes.all().size == 3570 and free.world.gap is none
}

// Each bridge that the island can have, from both of its banks.
fn crossings(isle: Island) -> List<Pair> {
  var found = List<Pair>()
  for a, others in isle.neighbors {
    found.append(others.map(b => Pair { a, b }).filter(lane => isle.is_bridge(lane)))
  }

  found
}

fn somewhere_near(place: Vec2, reach: F32, edit rng: Rng) -> Vec2 {
  place + direction(F32(rng.float()) * 6.283) * (reach * F32(rng.float()).sqrt())
}

test "each bridge can be dragged alone from either bank, at any speed, and with a rough aim" {
  set_time_limit(10m)
  (moves, slack) = each((1, 0.0), (4, 0.0), (20, 0.0), (2, 0.45), (33, 0.45))
  var free = FreePlay(1), rng = random.new(moves)
  sites = crossings(free.world.isle)
  expect sites.size == 576
  for site in sites {
    free.obey(:lay_out(:bare))
    from = somewhere_near(free.world.isle.place_of(site.a), F32(slack), edit rng)
    to = somewhere_near(free.world.isle.place_of(site.b), F32(slack), edit rng)
    drag(edit free, :draw, line(from, to, moves))
    expect free.world.town.lanes.all() == [Pair { a: min(site.a, site.b), b: max(site.a, site.b) }]
  }
}

test "any other drag by a canal joins its two ends, even if one is in the water" {
  set_time_limit(10m)
  moves = each(1, 4, 20)
  var free = FreePlay(1), rng = random.new(moves)
  for index, site in crossings(free.world.isle) {
    free.obey(:lay_out(:bare))
    from = somewhere_near(free.world.isle.place_of(site.a), F32(index % 3), edit rng)
    to = somewhere_near(free.world.isle.place_of(site.b), 3, edit rng)
    first = free.world.isle.person_near(from, 2) else continue
    last = free.world.isle.person_near(to, 2) else continue
    drag(edit free, :draw, line(from, to, moves))
    expect free.world.town.routes.connect(first, last)
  }
}

test "lanes appear while the pointer is still down, except on the way across a bridge" {
  var free = after_first_gale()
  marked = marked_lane(free.world)
  (near, far) = (free.world.isle.place_of(marked.a), free.world.isle.place_of(marked.b))
  (midway, inland) = (near.mix(far, 0.7), near - vec2(1, 0))
  for (path, counts) in [([near, midway, far], [0, 1]), ([near, inland, near], [1, 1])] {
    free.obey(:lay_out(:bare))
    for k, count in counts {
      free.obey(:draw(Stroke { from: path[k], to: path[k + 1] }))
      expect free.world.town.lanes.all().size == count
    }

    free.obey(:release)
  }
}
