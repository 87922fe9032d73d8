import ../island/island { Island }

test "every picture gives every hat a real color, and is far from plain" {
  picture = each(Picture.all)
  colors = Island().spots.map(spot => picture.color_at(spot.at))
  expect colors.all(color => [color.r, color.g, color.b].all(level => 0 <= level <= 1.001))
  expect colors.count(color => color.r > color.b * 2) > 200
  expect colors.count(color => color.b > color.r * 2) > 200
}

test "the pictures come round in turn" {
  expect Picture.king.next() == :ship and Picture.butterfly.next() == :king
}

test "the king has two eyes and a ruby" {
  expect Picture.king.color_at(vec2(each(-3.5, 3.5), -0.9)).g < 0.02
  ruby = Picture.king.color_at(vec2(0, -10.4))
  expect ruby.r > 0.7 and ruby.g < 0.05
}
