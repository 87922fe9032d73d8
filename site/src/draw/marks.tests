import shading { Vec2, direction, vec2 }
import test_tabs { BrowserTab }
import ../camera { Camera }
import ../free_play { FreePlay }
import ../helpers { marked_bridge }
import ../island/strokes { Stroke }
import ../ui/helpers as page_helpers {
  color_of, open_town, pick, press, redraw, skip_to_result, tap_at,
}
import ../viewer { Viewer }

test "the ring on a followed hat flies with it in a gust, unless motion is reduced" {
  var free = FreePlay(1)
  free.obey(:follow(vec2(5, 0)))
  free.obey(:gust(Stroke { from: vec2(3, 0), to: vec2(6.5, 0) }))
  for _ in 0..2 { free.step(0.25, :paused) }
  head = free.world.isle.place_of(free.world.town.hats.wearer_of[free.world.followed])
  reduces_motion = each(true, false)
  rings = mark_followed(free.world, Sight(free.world, Camera {}, Viewer { reduces_motion }, 800))
  expect ((rings[0].at - head).length() < 0.001) == reduces_motion
}

test "from afar, new lanes stand out even beside the king, and then he's ringed" with test_tabs {
  set_time_limit(12m)
  tab = open_town()
  pick(tab, "The lost bridge")
  (new_lane, starting_lane) = (vec2(0.25, 0.43), vec2(0.5, 0))
  for place in [marked_bridge, new_lane] { tap_at(tab, place) }
  redraw(tab)
  expect is_fresh(tab, marked_bridge) and is_fresh(tab, new_lane)
  expect not is_fresh(tab, starting_lane + vec2(0.3, 0)) and not is_king_ringed(tab)

  _ = skip_to_result(tab)
  press(tab, "Try again")
  press(tab, "Undo")
  redraw(tab)
  expect is_fresh(tab, marked_bridge) and not is_fresh(tab, new_lane) and is_king_ringed(tab)
}

test "the carpenters' bridge is painted as the player's would be" with test_tabs {
  set_time_limit(12m)
  tab = open_town()
  pick(tab, "The lost bridge")
  redraw(tab)
  expect not is_fresh(tab, marked_bridge)
  press(tab, "Start")
  redraw(tab)
  expect is_fresh(tab, marked_bridge)
}

fn is_fresh(tab: BrowserTab, place: Vec2) -> Bool {
  color = color_of(tab, place)
  color.g > 235 and color.r < 110 and color.b < 170
}

fn is_king_ringed(tab: BrowserTab) -> Bool {
  ring = List.filled_by(12, k => color_of(tab, direction(F32(k) / 2) * 0.6))
  ring.count(color => color.r > 200 and color.g < 110 and color.b > 160) >= 4
}
