import ./helpers { lanes_among }

fn Routes.way(self, from: Person, to: Person) -> List<Person>? {
  if not @connect(from, to) { return none }
  var way: List<Person> = [from]
  while way.last() is some(here) and here != to { way.push(@next(here, to)) }
  way
}

test "the tree reaches the king's neighbors first, and leaves out the far side of a ring" {
  ring = lanes_among(5, [(0, 1), (1, 2), (2, 3), (3, 4), (4, 0)])
  tree = Routes.grow(ring, 2)
  expect tree.by_rank == [2, 1, 3, 0, 4]
  expect tree.way(0, 4) == some([0, 1, 2, 3, 4])
}

test "a way between two twigs turns at their fork, and not at the king" {
  tree = Routes.grow(lanes_among(5, [(0, 1), (1, 2), (1, 3), (3, 4)]), 0)
  expect tree.way(4, 2) == some([4, 3, 1, 2])
}

test "a group that's cut off has its own tree" {
  trees = Routes.grow(lanes_among(4, [(0, 1), (2, 3)]), 0)
  expect trees.way(3, 2) == some([3, 2])
  expect trees.way(1, 2) is none
}
