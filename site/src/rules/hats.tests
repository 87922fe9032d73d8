test "two swaps pass a hat along" {
  var hats = Hats(4)
  hats.swap(0, 1)
  hats.swap(1, 2)
  expect hats.worn_by == [1, 2, 0, 3]
  expect hats.wearer_of == [2, 0, 1, 3]
  expect hats.count_home() == 1
}
