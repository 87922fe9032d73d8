import ./helpers { town_wearing }

const street: List<(Person, Person)> = [(0, 1), (1, 2), (2, 3), (3, 4)]

test "a correct hat is borrowed to let another pass, and is given back" {
  var hamlet = town_wearing([2, 1, 0], street)
  _ = hamlet.beat([])
  expect hamlet.hats.worn_by == [1, 2, 0]
  _ = hamlet.beat([])
  expect hamlet.hats.worn_by == [1, 0, 2]
  _ = hamlet.beat([])
  expect hamlet.hats.worn_by == [0, 1, 2]
  expect hamlet.is_at_rest() and hamlet.beat([Pair { a: 0, b: 1 }]).is_empty()
}

test "a wish is refused if it has no lane, or needs someone who's busy or settled" {
  var hamlet = town_wearing([1, 0, 3, 2, 4], street + [(1, 4)])
  expect hamlet.routes.by_rank == [0, 1, 2, 4, 3]
  wishes = [Pair { a: 0, b: 4 }, Pair { a: 1, b: 2 }, Pair { a: 9, b: 0 }]
  expect hamlet.beat(wishes) == [Pair { a: 2, b: 3 }]
  expect hamlet.beat([Pair { a: 3, b: 4 }]) == [Pair { a: 0, b: 1 }]
}

test "several pairs swap on one beat" {
  var hamlet = town_wearing([1, 0, 3, 2], street)
  expect hamlet.beat([Pair { a: 0, b: 1 }]).size == 2
  expect hamlet.hats.worn_by == [0, 1, 2, 3]
}

test "a hat that's cut off from its owner makes way for those that aren't" {
  var hamlet = town_wearing([3, 1, 0, 2], [(0, 1), (1, 2)])
  for _ in 0..3 { _ = hamlet.beat([]) }
  expect hamlet.is_at_rest() and hamlet.hats.worn_by == [0, 1, 3, 2]
}
