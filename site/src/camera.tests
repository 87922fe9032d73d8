test "any window starts with the whole island in its middle, unstretched" {
  (width, height) = each((1280.0, 800.0), (390.0, 800.0), (2560.0, 700.0))
  Camera2d { top_left, size } = Camera { width, height }.bounds()
  expect size.x > 91.9 and size.y > 53.9
  expect (top_left + size / 2).length() < 0.01
  expect (size.x / size.y - F32(width / height)).abs() < 0.001
}

test "zooming keeps the same place under the pointer" {
  var lens = Camera {}
  before = lens.place_under(400.0, 300.0)
  lens.follow(Motion { x: 400.0, y: 300.0, scale: 3.0 })
  expect (lens.place_under(400.0, 300.0) - before).length() < 0.01
  expect lens.bounds().size.x < 34
}

test "a place is under the pixel that it's drawn at, and can be brought to the middle" {
  var lens = Camera {}
  lens.follow(Motion { x: 400.0, y: 300.0, scale: 4.0 })
  place = vec2(20, -9)
  (x, y) = lens.pixel_of(place)
  expect (lens.place_under(x, y) - place).length() < 0.01
  lens.center_on(place)
  expect (lens.place_under(640.0, 400.0) - place).length() < 0.01
}

test "the town makes way for a toolbar only if it must, and still zooms about the king" {
  expect Camera { width: 920.0, height: 660.0, toolbar_pixels: 90.0 }.bounds()
    == Camera { width: 920.0, height: 660.0 }.bounds()

  (width, height, toolbar_pixels) = each((640.0, 320.0, 104.0), (320.0, 640.0, 300.0))
  var lens = Camera { width, height, toolbar_pixels }
  expect lens.pixel_of(vec2(0, 23.25)).1 < height - toolbar_pixels
  expect lens.pixel_of(vec2(0, -23.25)).1 > 60.0
  (x, y) = lens.middle()
  for _ in 0..4 {
    expect lens.place_under(x, y).length() < 0.01
    expect (lens.bounds().size.x / lens.bounds().size.y - F32(width / height)).abs() < 0.001
    lens.follow(Motion { x, y, scale: 2.0 })
  }
}

test "a window that the toolbar more than fills still has a view" {
  lens = Camera { width: each(1.0, 200.0), height: each(1.0, 90.0), toolbar_pixels: 400.0 }
  expect 0 < lens.bounds().size.x < 1000 and 0 < lens.bounds().size.y < 1000
}
