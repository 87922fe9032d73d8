import ./helpers { town_wearing }

type Villager = Int where 0 <= it < 8

test "where there are no loops, the signposts follow the tree" (
  parents: [Villager; 7],
  from: Villager,
  to: Villager,
  ward_size: Villager,
) {
  tree: List<(Person, Person)> = List.filled_by(7, k => (k + 1, parents[k] % (k + 1)))
  village = town_wearing([0, 1, 2, 3, 4, 5, 6, 7], tree)
  signs = Signposts(village, ward_size)
  choices =
    village.lanes.exits[from].filter(next => signs.point_along(village.routes, from, next, to))
  expect if from == to { choices.is_empty() } else { choices == [village.routes.next(from, to)] }
}

test "a hat takes a lane that isn't in the tree, if that's shorter" {
  ring = town_wearing([0, 1, 2, 3, 4], [(0, 1), (1, 2), (2, 3), (3, 4), (4, 0)])
  signs = Signposts(ring, ward_size: 1)
  expect ring.routes.next(2, 3) == 1
  expect signs.point_along(ring.routes, 2, 3, 3)
  expect not signs.point_along(ring.routes, 2, 1, 3)
}

test "on any lanes, the signposts lead to anyone who can be reached" (
  drawn: List<(Villager, Villager)>,
  ward_size: Villager,
) {
  village = town_wearing([0, 1, 2, 3, 4, 5, 6, 7], drawn.map(((a, b)) => (Size(a), Size(b))))
  signs = Signposts(village, ward_size)
  for from in 0..8 {
    for to in 0..8 {
      expect (signs.way(village, from, to)?.last() == to) == village.routes.connect(from, to)
    }
  }
}
