test "any window starts with the whole island in its middle, unstretched" {
  (width, height) = each((1280.0, 800.0), (390.0, 800.0), (2560.0, 700.0))
  Camera2d { top_left, size } = Camera { width, height }.bounds()
  expect size.x > 91.9 and size.y > 53.9
  expect (top_left + size / 2).length() < 0.01
  expect (size.x / size.y - F32(width / height)).abs() < 0.001
}

test "zooming keeps the same place under the pointer" {
  var lens = Camera {}
  before = lens.place_under(400.0, 300.0)
  lens.follow(Motion { x: 400.0, y: 300.0, scale: 3.0 })
  expect (lens.place_under(400.0, 300.0) - before).length() < 0.01
  expect lens.bounds().size.x < 34
}

test "a place is under the pixel that it's drawn at, and can be brought to the middle" {
  var lens = Camera {}
  lens.follow(Motion { x: 400.0, y: 300.0, scale: 4.0 })
  place = vec2(20, -9)
  (x, y) = lens.pixel_of(place)
  expect (lens.place_under(x, y) - place).length() < 0.01
  lens.center_on(place)
  expect (lens.place_under(640.0, 400.0) - place).length() < 0.01
}
