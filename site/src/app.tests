import shading { direction, vec2 }
import test_tabs { BrowserTab, css, open_tab, role }
import ./free_play { FreePlay }
import ./helpers { run_for }
import ./island/names
import ./island/shore { boats }
import ./ui/helpers as page_helpers {
  color_of, is_gold, is_red, is_water, open_town, point_to, redraw, skip_ahead, tap_at, usual_chart,
}
import ./world/world { World }

with test_tabs

// The page's own world, as it is if nobody touches it.
fn world_after(seconds: Int) -> World {
  var twin = FreePlay(1)
  run_for(edit twin, seconds, :dance)
  twin.world
}

test "a browser with no GPU is told so" {
  expect open_tab("/").is_visible("This page needs WebGPU.")
}

test "a gale scatters the king's portrait, and the hats bring it back" {
  set_time_limit(12m)
  tab = open_town()
  redraw(tab)
  expect shows_portrait(tab)
  expect tab.texts(role(:status)) == ["A fine day, but the wind is rising…"]

  skip_ahead(tab, 4s)
  redraw(tab)
  expect tab.texts(role(:status)) == ["A gale! Hold on to your hats!"]
  expect tab.has_text(css(".gossip"), "The king has the baker's cap.")
  expect tab.texts(css(".count span"))
    == ["{world_after(5).town.hats.count_home()} of 3,571 hats home", "Beat 0"]

  // The storm dims the castle's roof.
  expect color_of(tab, vec2(0, -26)).r < 160

  // The hats are in the air, where they're brighter than any that waits on a head.
  air = List.filled_by(20, k => color_of(tab, vec2(F32(k) - 10, 4)))
  expect air.count(color => max(color.r, color.b) > 205) > 3

  skip_ahead(tab, 5s)
  redraw(tab)
  expect not shows_portrait(tab)
  expect tab.texts(role(:status)) == ["546 people are cut off. Draw a bridge at Weavers' End!"]

  tab.click("Lanes")
  tab.click("Every lane")
  tab.click("Gallop")
  skip_ahead(tab, 36s)
  redraw(tab)
  expect shows_portrait(tab)
  expect tab.texts(role(:status)) == ["Every hat is home. It's the king himself!"]
  expect tab.texts(css(".count strong")) == ["3,571"]

  // Sparks light up the sea, over more of it than a boat's sail could.
  sky = List.filled_by(60, k => color_of(tab, vec2(-45, F32(k) * 0.8 - 24)))
  expect sky.count(color => color.r > 90) > 3
}

test "as a festival begins, the king tosses his crown and catches it" {
  set_time_limit(12m)
  tab = open_town()
  tab.press("n")
  tab.click("Lanes")
  tab.click("Every lane")
  tab.press("3")
  var twin = FreePlay(1), frames = 0
  run_for(edit twin, 1, :dance)
  twin.obey(:gale)
  twin.obey(:lay_out(:paved))
  while twin.world.phase != :festival {
    twin.step(0.25, :gallop)
    frames += 1
  }

  // Drawing takes two frames, so the first look is a quarter of a second into the festival.
  (on_his_head, in_the_air) = (vec2(0.3, -1.35), vec2(0.3, -2.4))
  skip_ahead(tab, 250ms * (frames - 1))
  redraw(tab)
  expect is_gold(color_of(tab, in_the_air)) and not is_gold(color_of(tab, on_his_head))
  redraw(tab)
  expect is_gold(color_of(tab, on_his_head)) and not is_gold(color_of(tab, in_the_air))
}

test "the page plays the world once on each frame, at the tempo that's chosen" {
  set_time_limit(12m)
  tab = open_town()
  skip_ahead(tab, 10s)
  first = beats_at_a_pause(tab)
  expect first > 0
  var expected = first

  // A pause lets its beat finish, so the next one comes as soon as the town goes on.
  for (key, in_two_seconds) in [("p", 0), ("1", 1 + 3), ("2", 1 + 16), ("3", 1 + 80)] {
    tab.press(key)
    skip_ahead(tab, 2s)
    expected += in_two_seconds
    expect beats_at_a_pause(tab) == expected
  }

  var twin = World(1)
  while twin.beats < expected { twin.step(0.25, :stroll) }
  expect tab.texts(css(".count strong")) == ["{twin.town.hats.count_home()}"]
  expect tab.texts(css(".gossip")) == [Report(twin).gossip]
}

// The pause gives the news time to catch up.
fn beats_at_a_pause(tab: BrowserTab) -> Int {
  tab.press("p")
  skip_ahead(tab, 1s)
  tab.texts(css(".beat"))[0].strip_prefix("Beat ")?.to_int() else panic("no beat is shown")
}

// These points are on the hats' brims, which aren't there when the hats shrink.
fn shows_portrait(tab: BrowserTab) -> Bool {
  is_gold(color_of(tab, vec2(-0.35, -15.6))) and is_red(color_of(tab, vec2(-0.35, -10.4)))
}

test "the island has a sea, a canal, a green shore, a castle and boats" {
  set_time_limit(12m)
  tab = open_town()
  redraw(tab)
  (sea, canal, lawn) =
    (color_of(tab, vec2(-44, 31)), color_of(tab, vec2(-19, -0.8)), color_of(tab, vec2(0, -22.7)))
  expect sea.b > sea.g > sea.r and sea.b < 110
  expect is_water(canal)
  expect lawn.g > lawn.r > lawn.b
  roof = color_of(tab, vec2(0, -26))
  expect roof.r > 170 and roof.b < 80
  expect color_of(tab, boats(1)[2].at + vec2(0.25, -0.6)).r > 200
}

test "the gale leaves three bridges, and color streams over those that are busy" {
  set_time_limit(12m)
  tab = open_town()
  skip_ahead(tab, 20s)
  redraw(tab)
  bridges = World(1).roads.all.filter(road => road.is_bridge)
  decks = bridges.map(road => color_of(tab, road.from.mix(road.to, 0.5)))
  expect decks.count(deck => deck.r > 90) == 3 and decks.count(is_water) == 1
  expect decks.any(deck => deck.r > 120 and deck.b > deck.g + 40)

  // Each stream's halo reddens the water on both sides of its bridge, and fades within a few steps.
  for road in world_after(9).roads.all.filter(road => road.is_bridge) {
    middle = road.from.mix(road.to, 0.5)
    aside = (road.to - road.from).normalize_or_zero().perpendicular()
    for glow in [color_of(tab, middle + aside * 0.75), color_of(tab, middle - aside * 0.75)] {
      expect 75 < glow.r < glow.b
    }

    expect is_water(color_of(tab, middle + aside * 1.6))
  }

  // A white dot marks the middle of the bridge that's needed.
  twin = world_after(9)
  lane = twin.gap?.lane else panic("no quarter is cut off")
  dot = color_of(tab, twin.isle.place_of(lane.a).mix(twin.isle.place_of(lane.b), 0.5))
  expect min(dot.r, dot.b) > 240
}

test "zooming in shows the people, in coats that match their own hats" {
  set_time_limit(12m)
  tab = open_town()
  for _ in 0..3 { tab.click("Zoom in") }
  redraw(tab)
  close = usual_chart.zoomed(8.0)
  expect is_red(color_of(tab, vec2(-0.08, 0.28), chart: close))

  // This one stands in the picture's eye, so their coat is dark.
  (cheek, coat) =
    (color_of(tab, vec2(3.5, -0.966), chart: close), color_of(tab, vec2(3.47, -0.66), chart: close))
  expect cheek.r > 120 and cheek.r > cheek.g > cheek.b
  expect coat.g < coat.r < coat.b < 70
  rug = color_of(tab, vec2(2, 0.55), chart: close)
  expect rug.r > 130 and rug.r > rug.g > rug.b
}

test "the routes view and the pointer's lantern lay the lanes bare, and a peek shows the picture" {
  set_time_limit(12m)
  tab = open_town()
  tab.click("Pause")
  tab.click("Show the routes")
  redraw(tab)
  expect not shows_portrait(tab)
  trunks = World(1).roads.all.filter(road => road.load > 400 and road.from.length() > 5)
  for road in trunks[..8] {
    gravel = color_of(tab, road.from.mix(road.to, 0.5))
    expect gravel.r > gravel.g > gravel.b > 90
  }

  tab.click("Show the routes")
  point_to(tab, vec2(0, -17))
  redraw(tab)
  expect not is_gold(color_of(tab, vec2(0.5, -15.9))) and is_red(color_of(tab, vec2(-0.35, -10.4)))

  tab.click("New gale")
  tab.click("Peek at the picture")
  skip_ahead(tab, 7s)
  redraw(tab)

  // The next picture is the ship, which has a red disc on its sail.
  expect is_red(color_of(tab, vec2(6.5, 0.3))) and not shows_portrait(tab)
}

test "a thread leads from the crown to the king, even after a hidden tab has lost its GPU" {
  set_time_limit(12m)
  tab = open_town()
  tab.click("Pause")
  tab.click("New gale")
  tab.click("Lanes")
  tab.click("Maze")
  skip_ahead(tab, 7s)
  tab.hide()
  tab.lose_gpu(missing_for: 1s)
  skip_ahead(tab, 5s)
  tab.set_gpu_drawing(true)
  tab.show()
  redraw(tab)

  var twin = FreePlay(1)
  twin.obey(:gale)
  twin.obey(:lay_out(:maze))
  way = (twin.world.followed_way() else panic("the maze is in pieces")).map(
    person => twin.world.isle.place_of(person)
  )
  expect tab.has_text(css(".gossip"), "His crown is {way.size - 1} lanes away.")
  expect is_gold(color_of(tab, way[0] + vec2(0.35, -0.1)))

  // The baker's cap is on the king's head.
  expect color_of(tab, vec2(0, -2)).b > 240

  // The dots creep along, so one could be anywhere on a lane.
  thread = List.filled_by(12, k => color_of(tab, way[9].mix(way[10], F32(k) / 12)))
  expect thread.any(color => color.r > 215 and color.g > 195 and 130 < color.b < 175)
}

test "a gust scatters the hats under it, and a tap with Look gives someone's news" {
  set_time_limit(12m)
  tab = open_town()
  tab.click("Pause")
  for tool in ["Gust", "Look"] {
    tab.click(tool)
    tap_at(tab, vec2(0, -10.4))
  }

  skip_ahead(tab, 2s)
  redraw(tab)
  expect not shows_portrait(tab) and is_gold(color_of(tab, vec2(-0.35, -15.6)))
  ring = List.filled_by(12, k => color_of(tab, vec2(0, -10.39) + direction(F32(k) / 2)))
  expect ring.count(color => color.g > 170 and color.b > 110) > 6

  isle = World(1).isle
  name = names.of_person(isle.person_near(vec2(0, -10.4), 1) else panic("nobody is there"), isle)
  expect tab.has_text(css(".gossip"), "{name} has ")
    and tab.has_text(css(".gossip"), "Their own is")
}

test "reduced motion stills a gale's hats and sky, and the town plays on just the same" {
  set_time_limit(12m)
  reduces_motion = each(true, false)
  tab = open_town(reduces_motion: reduces_motion)
  skip_ahead(tab, 4s)
  var skies = List<List<Int>>(), crowns = List<Bool>()
  for _ in 0..2 {
    redraw(tab)
    skies.push(List.filled_by(12, k => color_of(tab, vec2(F32(k) * 6 - 33, 27.5)).r))
    crowns.push(color_of(tab, vec2(0.3, -1.35)).r > 200)
  }

  expect tab.texts(role(:status)) == ["A gale! Hold on to your hats!"]
  expect crowns.all(is_on => is_on) == reduces_motion
  drift = List.filled_by(12, k => (skies[0][k] - skies[1][k]).abs())
  expect if reduces_motion {
    drift.all(change => change < 4)
  } else {
    drift.count(change => change > 10) > 2
  }

  // By then it's 13.25 seconds since the gale ended, at eight beats a second.
  skip_ahead(tab, 16s)
  played = beats_at_a_pause(tab)
  expect played == 106
  var twin = World(1)
  while twin.beats < played { twin.step(0.25, :stroll) }
  expect tab.texts(css(".count strong")) == ["{twin.town.hats.count_home()}"]
  expect tab.texts(css(".gossip")) == [Report(twin).gossip]
}
