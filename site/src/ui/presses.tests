// How the page turns a press of a finger or the mouse into lanes.
import shading { vec2 }
import test_tabs
import ../challenge/helpers { all_connected, finish_first_run, open_on_touch_screen, press, shown }
import ../helpers as free_play { headline, survey, touch }
import ../rules/lanes { Pair }

with test_tabs

test "a finger's drag to a neighbor builds just that lane, and a shorter press is a tap" {
  set_time_limit(12m)
  (width, height) = each((768, 1024), (375, 667))
  (from, to, neighbor, score) = each(
    (vec2(5, 0), vec2(4.5, 0.866), 1865, 2321),
    (vec2(5, 0), vec2(5.5, 0.866), 1866, 2315),
    (vec2(5, 0), vec2(5.5, -0.866), 1715, 2314),
    (vec2(5, 0), vec2(4.5, -0.866), 1714, 2311),
    (vec2(5.15, 0.25), vec2(5.25, 0.43), 1866, 2315),
  )
  tab = open_on_touch_screen("High Street", width, height)
  touch(tab, survey(tab), [from, to])
  expect shown(tab, ".purse") == "29 left in the purse"
  best = finish_first_run(tab, :high_street)
  expect best.plan.built == Set.of([Pair { a: min(1790, neighbor), b: max(1790, neighbor) }])
  expect best.score == score
}

test "a finger's short drag with Cut cuts the street that it crosses" {
  set_time_limit(12m)
  tab = open_on_touch_screen("High Street", 768, 1024)
  tab.tap("Cut")
  touch(tab, survey(tab), [vec2(5.5, -0.43), vec2(5.5, 0.43)])
  expect headline(tab).starts_with("32 people are cut off.")
  expect shown(tab, ".purse") == "30 left in the purse"
  press(tab, "Undo")
  expect headline(tab) == all_connected and tab.is_disabled("Undo")
}
