import shading { vec2 }
import test_tabs { BrowserTab, css, open_tab, role }
import ./helpers {
  color_of, drag, is_gold, is_red, is_water, open_town, point_to, redraw, skip_ahead,
}
import ./island/shore { boats }
import ./world { World }

with test_tabs

// The page's own world, as it is if nobody touches it.
fn world_after(seconds: Int) -> World {
  var twin = World(1)
  for _ in 0..seconds * 4 { twin.step(0.25, :dance) }
  twin
}

test "a browser with no GPU is told so" {
  expect open_tab("/").is_visible("This page needs WebGPU.")
}

test "a gale scatters the king's portrait, and the hats bring it back" {
  set_time_limit(12m)
  tab = open_town()
  redraw(tab)
  expect shows_portrait(tab)
  expect tab.texts(role(:status)) == ["A fine day, but the wind is rising…"]

  skip_ahead(tab, 4s)
  redraw(tab)
  expect tab.texts(role(:status)) == ["A gale! Hold on to your hats!"]
  expect tab.has_text(css(".gossip"), "The king has the baker's cap.")
  expect tab.texts(css(".count span"))
    == ["{world_after(5).town.hats.count_home()} of 3,571 hats home", "Beat 0"]

  // The storm dims the castle's roof.
  expect color_of(tab, vec2(0, -26)).r < 160

  skip_ahead(tab, 5s)
  redraw(tab)
  expect not shows_portrait(tab)
  expect tab.has_text(role(:status), "people are cut off at Weavers' End. Draw them a bridge!")

  tab.click("Lanes")
  tab.click("Every lane")
  tab.click("Gallop")
  skip_ahead(tab, 36s)
  redraw(tab)
  expect shows_portrait(tab)
  expect tab.texts(role(:status)) == ["Every hat is home. It's the king himself!"]
  expect tab.texts(css(".count strong")) == ["3,571"]

  // Sparks light up the sea, over more of it than a boat's sail could.
  sky = List.filled_by(60, k => color_of(tab, vec2(-45, F32(k) * 0.8 - 24)))
  expect sky.count(color => color.r > 90) > 3
}

// These points are on the hats' brims, which aren't there when the hats shrink.
fn shows_portrait(tab: BrowserTab) -> Bool {
  is_gold(color_of(tab, vec2(-0.35, -15.6))) and is_red(color_of(tab, vec2(-0.35, -10.4)))
}

test "the island has a sea, a canal, a green shore, a castle and boats" {
  set_time_limit(12m)
  tab = open_town()
  redraw(tab)
  (sea, canal, lawn) =
    (color_of(tab, vec2(-44, 31)), color_of(tab, vec2(-19, -0.8)), color_of(tab, vec2(0, -22.7)))
  expect sea.b > sea.g > sea.r and sea.b < 110
  expect is_water(canal)
  expect lawn.g > lawn.r > lawn.b
  roof = color_of(tab, vec2(0, -26))
  expect roof.r > 170 and roof.b < 80
  expect color_of(tab, boats(1)[2].at + vec2(0.25, -0.6)).r > 200
}

test "the gale leaves three bridges, and color streams over those that are busy" {
  set_time_limit(12m)
  tab = open_town()
  skip_ahead(tab, 20s)
  redraw(tab)
  bridges = World(1).roads.all.filter(road => road.is_bridge)
  decks = bridges.map(road => color_of(tab, road.from.mix(road.to, 0.5)))
  expect decks.count(deck => deck.r > 90) == 3 and decks.count(is_water) == 1
  expect decks.any(deck => deck.r > 120 and deck.b > deck.g + 40)

  // A white dot marks the middle of the bridge that's needed.
  twin = world_after(9)
  lane = twin.gap?.lane else panic("no quarter is cut off")
  dot = color_of(tab, twin.isle.place_of(lane.a).mix(twin.isle.place_of(lane.b), 0.5))
  expect min(dot.r, dot.b) > 240
}

test "zooming in shows the people, in coats that match their own hats" {
  set_time_limit(12m)
  tab = open_town()
  for _ in 0..3 { tab.click("Zoom in") }
  redraw(tab)
  expect is_red(color_of(tab, vec2(-0.05, 0.24), zoom: 8.0))

  // This one stands in the picture's eye, so their coat is dark.
  (cheek, coat) =
    (color_of(tab, vec2(3.5, -0.966), zoom: 8.0), color_of(tab, vec2(3.5, -0.72), zoom: 8.0))
  expect cheek.r > 120 and cheek.r > cheek.g > cheek.b
  expect coat.g < coat.r < coat.b < 70
}

test "a drag builds a bridge, and the scissors take it away" {
  set_time_limit(12m)
  tab = open_town()
  tab.press("p")
  tab.click("Lanes")
  tab.click("No lanes")
  site = World(1).roads.all.first_where(road => road.is_bridge) else panic("no bridges")
  (middle, across) = (site.from.mix(site.to, 0.5), (site.to - site.from).perpendicular())
  redraw(tab)
  expect is_water(color_of(tab, middle))

  drag(tab, site.from, site.to)
  redraw(tab)
  expect color_of(tab, middle).r > 150

  tab.click("Cut")
  drag(tab, middle - across, middle + across)
  skip_ahead(tab, 5s)
  redraw(tab)
  expect is_water(color_of(tab, middle))
}

test "the routes view and the pointer's lantern lay the lanes bare, and a peek shows the picture" {
  set_time_limit(12m)
  tab = open_town()
  tab.click("Pause")
  tab.click("Show the routes")
  redraw(tab)
  expect not shows_portrait(tab)
  trunks = World(1).roads.all.filter(road => road.load > 400 and road.from.length() > 5)
  for road in trunks[..8] {
    gravel = color_of(tab, road.from.mix(road.to, 0.5))
    expect gravel.r > gravel.g > gravel.b > 90
  }

  tab.click("Show the routes")
  point_to(tab, vec2(0, -17))
  redraw(tab)
  expect not is_gold(color_of(tab, vec2(0.5, -15.9))) and is_red(color_of(tab, vec2(-0.35, -10.4)))

  tab.click("New gale")
  tab.click("Peek at the picture")
  skip_ahead(tab, 7s)
  redraw(tab)

  // The next picture is the ship, which has a red disc on its sail.
  expect is_red(color_of(tab, vec2(6.5, 0.3))) and not shows_portrait(tab)
}
