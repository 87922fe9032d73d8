import ./helpers { lanes_among }

test "a lane can only be drawn between neighbors" {
  var street = Lanes([[1], [0, 2], [1]])
  street.draw(0, 2)
  street.draw(1, 1)
  street.draw(1, 7)
  street.draw(2, 1)
  expect street.all() == [Pair { a: 1, b: 2 }]
}

test "a lane that was drawn twice is gone after one cut, from either end" {
  var street = lanes_among(3, [(0, 1), (1, 0), (1, 2)])
  expect street.all().size == 2
  street.cut(1, 0)
  expect street.all() == [Pair { a: 1, b: 2 }]
}

test "once they're in order, it doesn't show when each lane was drawn" {
  (one, other) =
    (lanes_among(4, [(0, 3), (0, 1), (2, 0)]), lanes_among(4, [(0, 2), (1, 0), (0, 3)]))
  expect one != other and one.in_order() == other.in_order()
  expect one.in_order().exits == [[1, 2, 3], [0], [0], [0]]
}
