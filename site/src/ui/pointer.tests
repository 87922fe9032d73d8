import random { Rng }
import shading { Vec2, direction, vec2 }
import test_tabs { BoundingBox, BrowserTab, css, role }
import ../challenge/attempt { Attempt }
import ../challenge/helpers as challenge_helpers { news_of, street_through }
import ../free_play { FreePlay }
import ../helpers { drag, far_bank, first_headline, line, near_bank }
import ../island/island { Island }
import ../world/world { World }
import ./helpers as page_helpers {
  all_connected, color_of, crosshair_pixel, drag_through, finish_first_run, headline, is_water,
  next_frame, open_after_first_gale, open_challenge, open_on_touch_screen, open_town, point_to,
  press, redraw, shown, skip_ahead, skip_to_result, survey, tap_at, touch,
}
import ./tools { Tool }

with test_tabs

// ## In free play

test "a drag builds a bridge, and the scissors take it away" {
  set_time_limit(12m)
  tab = open_town()
  tab.press("p")
  tab.click("Lanes")
  tab.click("No lanes")
  site = World(1).roads.all.first_where(road => road.is_bridge) else panic("no bridges")
  (middle, across) = (site.from.mix(site.to, 0.5), (site.to - site.from).perpendicular())
  redraw(tab)
  expect is_water(color_of(tab, middle))

  drag_through(tab, [site.from, site.to])
  redraw(tab)
  expect color_of(tab, middle).r > 150

  tab.click("Cut")
  drag_through(tab, [middle - across, middle + across])
  skip_ahead(tab, 5s)
  redraw(tab)
  expect is_water(color_of(tab, middle))
}

test "each of the pointer's drags along the marked bridge builds that one" {
  set_time_limit(12m)
  tab = open_after_first_gale()
  middle = near_bank.mix(far_bank, 0.5)
  for moves in [1, 4, 20] {
    tab.press("d")
    drag_through(tab, line(near_bank, far_bank, moves))
    expect headline(tab).starts_with("Everyone is connected.")

    // No other bridge is within the scissors' reach.
    tab.press("c")
    tap_at(tab, middle)
    expect headline(tab) == first_headline
  }
}

test "on a small phone, a finger can drag a bridge that's only nine pixels long" {
  set_time_limit(12m)
  tab = open_after_first_gale()
  tab.resize(320, 640)
  expect headline(tab) == first_headline
  touch(tab, [vec2(17, -1.73), vec2(19.7, -1.97)], chart: survey(tab))
  expect headline(tab).starts_with("Everyone is connected.")
}

test "a pen that rests during a drag draws nothing more" {
  set_time_limit(12m)
  tab = open_town()
  for key in ["p", "n", "c"] { tab.press(key) }
  tab.click("Lanes")
  tab.click("Every lane")
  tap_at(tab, vec2(6, 0))

  // The stroke stops at the neighbor of the one who's been cut off.
  tab.press("d")
  point_to(tab, vec2(1, 0))
  tab.pointer_down()
  for _ in 0..2 { point_to(tab, vec2(5.1, 0)) }
  tab.pointer_up()
  skip_ahead(tab, 7s)
  expect tab.texts(role(:status)) == ["1 person is cut off. Draw a lane at Castle Square!"]
}

test "the right button cuts, whichever tool is chosen, and even with Shift" {
  set_time_limit(12m)
  tab = open_town()
  tab.press("p")
  tab.press("n")
  tab.click("Lanes")
  tab.click("Old town")
  skip_ahead(tab, 7s)

  // The old town has no loops, so cutting any lane strands someone.
  var twin = FreePlay(1)
  twin.obey(:gale)
  twin.obey(:lay_out(:old_town))
  lane = twin.world.isle.place_of(twin.world.town.lanes.exits[twin.world.isle.king][0]) * 0.45
  for (key, tool) in [
    ("d", "Draw"), ("c", "Cut"), ("g", "Gust"), ("l", "Look"), ("shift", "Draw"),
  ] {
    expect tab.has_text(role(:status), "Everyone is connected.")
    tab.key_down(key)
    expect tab.attribute(tool, "aria-pressed") == "true"
    point_to(tab, lane)
    tab.right_click(css("canvas"))
    tab.key_up(key)
    skip_ahead(tab, 1s)
    expect tab.has_text(role(:status), "cut off. Draw a lane at Castle Square!")

    tab.press("d")
    tap_at(tab, lane)
    skip_ahead(tab, 1s)
  }
}

test "on a phone, a pinch zooms without cutting anything" {
  set_time_limit(12m)
  tab = open_town()
  tab.resize(390, 760)
  tab.click("Cut")
  skip_ahead(tab, 9s)
  tab.click("Lanes")
  tab.click("Old town")

  tab.finger_down(css("canvas"), 170.0, 380.0)
  tab.finger_down(css("canvas"), 220.0, 380.0, finger: 2)
  tab.finger_move(css("canvas"), 300.0, 380.0, finger: 2)
  tab.finger_up(finger: 2)
  tab.finger_move(css("canvas"), 100.0, 400.0)
  tab.finger_up()
  skip_ahead(tab, 1s)
  expect tab.is_enabled("Zoom out")
  expect tab.has_text(role(:status), "Everyone is connected.")
}

test "with Gust, a press of a few pixels is a drag by the mouse, but a tap by a finger" {
  set_time_limit(12m)
  is_finger = each(true, false)
  tab = open_town(is_drawn: false)
  for key in ["p", "g"] { tab.press(key) }
  path = [vec2(10, 10), vec2(10.8, 10)]
  if is_finger { touch(tab, path) } else { drag_through(tab, path) }
  skip_ahead(tab, 1s)
  expect shown(tab, ".count strong") == if is_finger { "3,527" } else { "3,520" }
  expect tab.is_disabled("Undo")
}

// ## In a challenge

test "a click of the right button with Look is a change of its own, and refunds its lane" {
  set_time_limit(12m)
  tab = open_challenge("High Street")
  tap_at(tab, vec2(10.25, 0.43))
  expect shown(tab, ".purse") == "29 left in the purse"
  tab.click("Look")
  point_to(tab, vec2(10.25, 0.43))
  tab.right_click(css("canvas"))
  next_frame(tab)
  expect shown(tab, ".purse") == "30 left in the purse"
  press(tab, "Undo")
  expect shown(tab, ".purse") == "29 left in the purse"
}

test "a finger's drag to a neighbor builds just that lane, and a shorter press is a tap" {
  set_time_limit(12m)
  (width, height) = each((768, 1024), (375, 667))
  tab = open_on_touch_screen("High Street", width, height)
  (chart, isle) = (survey(tab), Island())
  for (from, to, neighbor, score) in [
    (vec2(5, 0), vec2(4.5, 0.866), 1865, "2,321"),
    (vec2(5, 0), vec2(5.5, 0.866), 1866, "2,315"),
    (vec2(5, 0), vec2(5.5, -0.866), 1715, "2,314"),
    (vec2(5, 0), vec2(4.5, -0.866), 1714, "2,311"),
    (vec2(5.15, 0.25), vec2(5.25, 0.43), 1866, "2,315"),
  ] {
    tab.press("d")
    touch(tab, [from, to], chart: chart)
    expect shown(tab, ".purse") == "29 left in the purse"
    expect skip_to_result(tab).starts_with("★☆☆ {score} beats")

    // The scissors reach no other lane from the middle of this one, so the refund is for it.
    press(tab, "Try again")
    tab.press("c")
    touch(tab, [isle.place_of(1790).mix(isle.place_of(neighbor), 0.5)], chart: chart)
    expect shown(tab, ".purse") == "30 left in the purse"
  }
}

test "a finger's short drag with Cut cuts the street that it crosses" {
  set_time_limit(12m)
  tab = open_on_touch_screen("High Street", 768, 1024)
  tab.tap("Cut")
  touch(tab, [vec2(5.5, -0.43), vec2(5.5, 0.43)], chart: survey(tab))
  expect headline(tab).starts_with("32 people are cut off.")
  expect shown(tab, ".purse") == "30 left in the purse"
  press(tab, "Undo")
  expect headline(tab) == all_connected and tab.is_disabled("Undo")
}

test "a drag carries on over the ground that the arrows slide under it, as one change" {
  set_time_limit(12m)
  tab = open_challenge("High Street")
  for _ in 0..3 { tab.press("+") }
  tab.point_at(css("canvas"), 720.0, 261.0)
  tab.pointer_down()
  tab.point_at(css("canvas"), 720.0, 330.0)
  for _ in 0..2 { tab.press("down") }
  tab.point_at(css("canvas"), 720.0, 399.0)
  tab.pointer_up()
  next_frame(tab)
  expect shown(tab, ".purse") == "26 left in the purse"

  best = finish_first_run(tab, :high_street)
  expect best.plan.built == street_through([1713, 1788, 1864, 1939, 2015]) and best.score == 2254
  for button in ["Try again", "Undo"] { press(tab, button) }
  expect shown(tab, ".purse") == "30 left in the purse" and tab.is_disabled("Undo")
}

test "a drag is still one change if the crosshair moves the view in the middle of it" {
  set_time_limit(12m)
  tab = open_challenge("High Street")
  for _ in 0..3 { tab.press("+") }
  tab.point_at(css("canvas"), 720.0, 261.0)
  tab.pointer_down()
  tab.point_at(css("canvas"), 720.0, 330.0)
  tab.focus("Use the tool here")
  for _ in 0..7 { tab.press("down") }
  tab.pointer_up()
  next_frame(tab)
  expect shown(tab, ".purse") == "27 left in the purse"
  press(tab, "Undo")
  expect shown(tab, ".purse") == "30 left in the purse" and tab.is_disabled("Undo")
}

test "a short drag that's interrupted, or that becomes a pinch, changes no lane" {
  set_time_limit(12m)
  tab = open_on_touch_screen("High Street", 375, 667)
  (x, y) = survey(tab).pixel_of(vec2(5, 0))
  for is_pinch in [false, true] {
    tab.finger_down(css("canvas"), x, y)
    tab.finger_move(css("canvas"), x + 2.0, y + 3.5)
    if is_pinch {
      tab.finger_down(css("canvas"), x - 60.0, y, finger: 2)
      for finger in [2, 1] { tab.finger_up(finger: finger) }
    } else {
      tab.cancel_touch()
    }

    next_frame(tab)
    expect shown(tab, ".purse") == "30 left in the purse" and tab.is_disabled("Undo")
  }
}

test "a tap on the purse changes no lane, though the town lies behind it" {
  set_time_limit(12m)
  tab = open_on_touch_screen("High Street", 390, 664)
  chart = survey(tab)
  for _ in 0..2 { tab.tap("Zoom in") }
  words = tab.bounding_box(css(".purse"))
  expect words.y + words.height < crosshair_pixel(tab).1 + 20.0 * chart.apart * 4.0
  for tool in ["Draw", "Cut"] {
    tab.tap(tool)
    tab.finger_down(css("main"), words.x + words.width / 2.0, words.y + words.height / 2.0)
    tab.finger_up()
    expect headline(tab) == all_connected and shown(tab, ".purse") == "30 left in the purse"
    expect tab.is_disabled("Undo")
  }

  // The panel lets the wheel zoom.
  tab.tap("Show all")
  tab.scroll_by(css(".standing"), 0.0, -500.0)
  expect tab.is_enabled("Zoom out")
}

test "a tap on the banner goes through to the town behind it" {
  set_time_limit(12m)
  tab = open_on_touch_screen("High Street", 390, 664)
  for _ in 0..4 { tab.press("+") }
  finger = BoundingBox { x: 170.0, y: 52.0, width: 1.0, height: 1.0 }
  expect tab.bounding_box(role(:status)).overlaps(finger)
  tab.finger_down(css("canvas"), finger.x, finger.y)
  tab.finger_up()
  next_frame(tab)
  expect shown(tab, ".purse") == "29 left in the purse"
  best = finish_first_run(tab, :high_street)
  expect best.plan.built == street_through([1407, 1483]) and best.score == 2332
}

// ## Any drag

// A finger or the mouse. It notes each place in the town that's under it as it presses, moves and
// lifts.
type Hand { tab: BrowserTab, is_finger: Bool, apart: F64, x: F64, y: F64, path: List<Vec2> = [] }

fn Hand.note_place(edit self) {
  (king_x, king_y) = crosshair_pixel(@tab)
  place = vec2(F32((@x - king_x) / @apart), F32((@y - king_y) / @apart))
  if @path.last() != place { @path.push(place) }
}

fn Hand.press(edit self) {
  if @is_finger {
    @tab.finger_down(css("canvas"), @x, @y)
  } else {
    @tab.point_at(css("canvas"), @x, @y)
    @tab.pointer_down()
  }

  @note_place()
}

// A test's finger always takes eight moves, so the mouse does too.
fn Hand.slide(edit self, by: Vec2) {
  (across, down) = (F64(by.x) * @apart, F64(by.y) * @apart)
  if @is_finger { @tab.finger_move(css("canvas"), @x + across, @y + down) }
  for _ in 0..8 {
    (@x, @y) = (@x + across / 8.0, @y + down / 8.0)
    if not @is_finger { @tab.point_at(css("canvas"), @x, @y) }
    @note_place()
  }
}

fn Hand.move_view(edit self, key: Str) {
  @tab.press(key)
  @apart *= match key {
    "+" => 2.0
    "-" => 0.5
    else => 1.0
  }
}

fn Hand.lift(edit self) {
  @note_place()
  if @is_finger { @tab.finger_up() } else { @tab.pointer_up() }
  next_frame(@tab)
}

// A path that bends, and goes on until it ends far enough away to be a drag.
fn Hand.wander(edit self, edit rng: Rng) {
  while (@path[@path.size - 1] - @path[0]).length() < 0.75 {
    for _ in 0..2 { @slide(direction(F32(rng.float()) * 6.283) * 0.9) }
  }
}

// The view moves before a last slide or just before the release, and is put back afterward.
fn Hand.lift_after_view_moves(edit self, round: Size) {
  (key, back) = [("down", "up"), ("left", "right"), ("-", "+"), ("up", "down")][round]
  @move_view(key)
  if round % 2 == 0 { @slide(vec2(0.1, 0.1)) }
  @lift()
  @move_view(back)
}

test "any drag changes the lanes along its path, by finger or mouse, however the view moves" {
  set_time_limit(12m)
  is_finger = each(true, false)
  tab = open_on_touch_screen("High Street", 375, 667)
  var twin = Attempt(:high_street), rng = random.new(1)
  for (width, height, zooms) in [(375, 667, 0), (768, 1024, 0), (920, 660, 3)] {
    tab.resize(width, height)
    chart = survey(tab)
    for _ in 0..zooms { tab.press("+") }
    for round, tool in [Tool.draw, Tool.draw, Tool.draw, Tool.cut] {
      tab.press(if tool == :cut { "c" } else { "d" })
      (x, y) = (chart.x + rng.float() * 120.0 - 60.0, chart.y + rng.float() * 120.0 - 60.0)
      var hand = Hand { tab, is_finger, apart: chart.apart * F64(2.pow(zooms)), x, y }
      hand.press()
      hand.wander(edit rng)
      if zooms > 0 { hand.lift_after_view_moves(round) } else { hand.lift() }
      drag(edit twin, tool, hand.path)
      expect_same_standing(tab, twin)
    }
  }

  twin.start()
  expect finish_first_run(tab, :high_street).plan == twin.plan

  // Each drag was one change.
  twin.try_again()
  press(tab, "Try again")
  while twin.can_undo() {
    twin.obey(:undo)
    tab.press("z")
    expect_same_standing(tab, twin)
  }

  expect tab.is_disabled("Undo")
}

fn expect_same_standing(tab: BrowserTab, twin: Attempt) {
  expect headline(tab) == news_of(twin).headline
  expect shown(tab, ".purse") == "{twin.plan.purse()} left in the purse"
}
