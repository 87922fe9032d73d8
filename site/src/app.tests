import shading { vec2 }
import test_tabs { open_tab }
import ./helpers { color_of, is_gold, is_red, open_town, redraw, skip_ahead }

with test_tabs

test "a browser with no GPU is told so" {
  expect open_tab("/").is_visible("This page needs WebGPU.")
}

test "the hats come to show the king" {
  set_time_limit(3m)
  tab = open_town()
  skip_ahead(tab, 6m)
  redraw(tab)
  expect is_gold(color_of(tab, vec2(0, -15.6)))
  expect is_red(color_of(tab, vec2(0, -10.4)))
}
