// How the page turns a press of a finger or the mouse into lanes.
import shading { vec2 }
import test_tabs { css }
import ../challenge/helpers {
  all_connected, finish_first_run, next_frame, open_on_touch_screen, pick, press, shown,
}
import ../helpers as free_play { headline, open_town, survey, touch }
import ../rules/hats { Person }
import ../rules/lanes { Pair }

with test_tabs

test "a finger's drag to a neighbor builds just that lane, and a shorter press is a tap" {
  set_time_limit(12m)
  (width, height) = each((768, 1024), (375, 667))
  (from, to, neighbor, score) = each(
    (vec2(5, 0), vec2(4.5, 0.866), 1865, 2321),
    (vec2(5, 0), vec2(5.5, 0.866), 1866, 2315),
    (vec2(5, 0), vec2(5.5, -0.866), 1715, 2314),
    (vec2(5, 0), vec2(4.5, -0.866), 1714, 2311),
    (vec2(5.15, 0.25), vec2(5.25, 0.43), 1866, 2315),
  )
  tab = open_on_touch_screen("High Street", width, height)
  touch(tab, survey(tab), [from, to])
  expect shown(tab, ".purse") == "29 left in the purse"
  best = finish_first_run(tab, :high_street)
  expect best.plan.built == Set.of([Pair { a: min(1790, neighbor), b: max(1790, neighbor) }])
  expect best.score == score
}

test "a finger's short drag with Cut cuts the street that it crosses" {
  set_time_limit(12m)
  tab = open_on_touch_screen("High Street", 768, 1024)
  tab.tap("Cut")
  touch(tab, survey(tab), [vec2(5.5, -0.43), vec2(5.5, 0.43)])
  expect headline(tab).starts_with("32 people are cut off.")
  expect shown(tab, ".purse") == "30 left in the purse"
  press(tab, "Undo")
  expect headline(tab) == all_connected and tab.is_disabled("Undo")
}

test "a drag carries on over the ground that the arrows slide under it, as one change" {
  set_time_limit(12m)
  tab = open_town(is_drawn: false)
  pick(tab, "High Street")
  for _ in 0..3 { tab.press("+") }
  tab.point_at(css("canvas"), 720.0, 261.0)
  tab.pointer_down()
  tab.point_at(css("canvas"), 720.0, 330.0)
  for _ in 0..2 { tab.press("down") }
  tab.point_at(css("canvas"), 720.0, 399.0)
  tab.pointer_up()
  next_frame(tab)
  expect shown(tab, ".purse") == "26 left in the purse"

  street: List<Person> = [1713, 1788, 1864, 1939, 2015]
  best = finish_first_run(tab, :high_street)
  expect best.plan.built == Set.of(List.filled_by(4, k => Pair { a: street[k], b: street[k + 1] }))
  expect best.score == 2254
  for button in ["Try again", "Undo"] { press(tab, button) }
  expect shown(tab, ".purse") == "30 left in the purse" and tab.is_disabled("Undo")
}
