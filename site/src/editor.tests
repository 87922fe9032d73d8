import random
import shading { Vec2, vec2 }
import test_tabs { css }
import ./free_play { FreePlay }
import ./helpers {
  across_the_island, after_first_gale, drag, far_bank, first_headline, line, near_bank, run_for,
  tap,
}
import ./island/streets { Layout }
import ./island/strokes { Stroke }
import ./report { Report }
import ./rules/lanes { Lanes }
import ./ui/helpers as page_helpers {
  drag_through, headline, hold, open_after_first_gale, open_challenge, press, shown, tap_at,
}
import ./ui/tools { Tool }

test "Undo skips a tap that altered nothing, and leaves the hats and the beats alone" {
  var free = after_first_gale()
  run_for(edit free, 1, :dance)
  (before, news) = (free.world.town, Report(free.world))
  tap(edit free, :cut, vec2(0, 0))
  expect free.world.town.lanes.all().size == 3565
  tap(edit free, :draw, vec2(50, 0))
  run_for(edit free, 1, :paused)

  free.obey(:undo)
  expect free.world.town.lanes == before.lanes and free.world.town.lanes.all().size == 3569
  expect free.world.town.hats == before.hats and not free.can_undo()
  expect Report(free.world) == news and news.headline == first_headline
}

test "a tap, a whole drag and a pick are undone one at a time" {
  var free = after_first_gale()
  first = free.world.town.lanes
  tap(edit free, :draw, near_bank.mix(far_bank, 0.5))
  bridged = free.world.town.lanes
  drag(edit free, :draw, across_the_island())
  dragged = free.world.town.lanes
  free.obey(:lay_out(:maze))
  for expected in [dragged, bridged, first] {
    expect free.world.town.lanes != expected
    free.obey(:undo)
    expect free.world.town.lanes == expected
  }
}

test "Undo takes away the carpenters' work without a flash, and a gale forgets the rest" {
  var free = after_first_gale()
  tap(edit free, :draw, near_bank.mix(far_bank, 0.5))
  bridged = free.world.town.lanes
  free.obey(:lay_out(:bare))
  has_waited = each(true, false)
  run_for(edit free, if has_waited { 13 } else { 1 }, :dance)
  expect (free.world.gap is none) == has_waited

  free.obey(:undo)
  expect free.world.town.lanes == bridged and free.can_undo()
  expect free.world.roads.all.count(road => road.stain.glow > 0.9) <= 2

  free.obey(:gale)
  wrecked = free.world.town.lanes
  expect not free.can_undo()
  free.obey(:undo)
  expect free.world.town.lanes == wrecked
}

test "a gale that comes by itself in mid-drag leaves only the rest of the drag to undo" {
  var free = FreePlay(1)
  free.obey(:cut(Stroke { from: vec2(0, 0), to: vec2(3, 0) }))
  run_for(edit free, 3, :dance)
  wrecked = free.world.town.lanes
  expect free.world.phase == :gale and not free.can_undo()

  free.obey(:cut(Stroke { from: vec2(3, 0), to: vec2(6, 0) }))
  free.obey(:release)
  free.obey(:undo)
  expect free.world.town.lanes == wrecked and not free.can_undo()
}

test "the last fifty changes can be undone" {
  var free = FreePlay(1), earlier = List<Lanes>()
  for k in 0..60 {
    earlier.push(free.world.town.lanes)
    tap(edit free, :cut, free.world.isle.place_of(k * 50))
  }

  for expected in reverse earlier[10..] {
    free.obey(:undo)
    expect free.world.town.lanes == expected
  }

  expect not free.can_undo()
}

test "an Undo keeps the carpenters waiting as a stroke does, unless there's nothing to undo" {
  set_time_limit(2m)
  var free = FreePlay(1)
  free.obey(:lay_out(:bare))
  free.obey(:gale)
  has_change = each(true, false)
  if has_change { tap(edit free, :draw, vec2(0.5, 0)) }
  run_for(edit free, 6 + 11, :dance)
  free.obey(:undo)
  run_for(edit free, 2, :dance)
  expect free.world.town.lanes.all().size == if has_change { 0 } else { 3570 }
}

test "through any meddling, Undo agrees with a plain stack of lanes" {
  set_time_limit(5m)
  seed = each(0..4)
  var free = FreePlay(seed), rng = random.new(seed), stack = List<Lanes>()
  free.obey(:gale)
  for _ in 0..100 {
    before = free.world.town
    match rng.below(20) {
      0 => {
        free.obey(:gale)
        stack.clear()
      }
      1..=7 => {
        free.obey(:undo)
        expect free.world.town.lanes == (stack.pop() else before.lanes)
        expect free.world.town.hats == before.hats
      }
      else => {
        meddle(edit free, edit rng)
        if free.world.town.lanes != before.lanes { stack.push(before.lanes) }
      }
    }

    free.step(0.25, :dance)
    expect free.can_undo() == not stack.is_empty()
  }
}

// One pick, or one tap or drag with any tool.
fn meddle(edit free: FreePlay, edit rng: random.Rng) {
  tool = Tool.all[rng.below(4)]
  path = List.filled_by(4, _ => vec2(F32(rng.between(-50, 50)), F32(rng.between(-30, 30))))
  match rng.below(3) {
    0 => free.obey(:lay_out(Layout.all[rng.below(4)]))
    1 => tap(edit free, tool, path[0])
    else => drag(edit free, tool, path)
  }
}

// ## On the page

test "the Undo button works while paused, and is disabled with nothing to undo" with test_tabs {
  set_time_limit(12m)
  tab = open_after_first_gale()
  tab.press("p")
  expect headline(tab) == first_headline and tab.is_disabled("Undo")
  tally = tab.texts(css(".tally"))
  for (key, place) in [("c", vec2(0, 0)), ("d", vec2(-45, 0))] {
    tab.press(key)
    tap_at(tab, place)
  }

  expect headline(tab).starts_with("3,570 people are cut off")
  tab.click("Undo")
  expect headline(tab) == first_headline and tab.is_disabled("Undo")
  expect tab.texts(css(".tally")) == tally

  // The keys still work, though the button that had the focus is now disabled.
  tab.press("c")
  tap_at(tab, vec2(0, 0))
  expect headline(tab) != first_headline and tab.is_enabled("Undo")
  tab.press("n")
  expect headline(tab).starts_with("A gale!") and tab.is_disabled("Undo")
}

test "each of Undo's keys takes back one whole drag or pick, even if it's held" with test_tabs {
  set_time_limit(12m)
  tab = open_after_first_gale()
  for key in ["p", "c"] { tab.press(key) }
  var earlier: List<Text> = [headline(tab)]
  for x in [F32(-30), -10, 8, 2] {
    drag_through(tab, line(vec2(x, -15), vec2(x, 15), 3))
    earlier.push(headline(tab))
  }

  tab.click("Lanes")
  tab.click("Maze")
  expect Set.of(earlier + [headline(tab)]).size == 6

  for key in ["z", "ctrl+z", "meta+z"] {
    tab.press(key)
    expect headline(tab) == earlier.pop()
  }

  tap_at(tab, vec2(0, 0))
  expect headline(tab).starts_with("3,570 people are cut off")
  hold(tab, "z", repeats: 3)
  tab.focus("Undo")
  hold(tab, "enter", repeats: 3)
  expect headline(tab) == earlier.pop() and tab.is_enabled("Undo")
}

test "each step of the crosshair's drag is undone by itself" with test_tabs {
  set_time_limit(12m)
  tab = open_after_first_gale()
  tab.press("p")
  tab.click("Lanes")
  tab.click("No lanes")
  tab.focus("Use the tool here")
  tab.key_down("shift")
  for _ in 0..8 { tab.press("right") }
  tab.key_up("shift")

  // Two of the eight steps drew a lane, and the pick came before them.
  for _ in 0..3 {
    expect headline(tab).starts_with("No more hats can get home.")
    tab.press("z")
  }

  expect headline(tab) == first_headline and tab.is_disabled("Undo")
}

test "in a challenge, Undo goes back through the last fifty changes too" with test_tabs {
  set_time_limit(12m)
  tab = open_challenge("High Street")
  for k in 0..51 {
    tab.press(if k % 2 == 0 { "d" } else { "c" })
    tap_at(tab, vec2(10.25, 0.43))
  }

  for _ in 0..50 {
    expect tab.is_enabled("Undo")
    press(tab, "Undo")
  }

  expect tab.is_disabled("Undo") and shown(tab, ".purse") == "29 left in the purse"
}
