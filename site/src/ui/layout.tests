// Where the controls and the town are, in windows of every size.
import shading { vec2 }
import test_tabs { BoundingBox, BrowserTab, css }
import ../island/island { Island }
import ./helpers {
  Chart, all_connected, crosshair_pixel, headline, open_on_touch_screen, open_town, pick, press,
  shown, skip_to_result, survey, touch,
}

with test_tabs

// Everyone is in sight, and no control covers anyone or sticks out of the window.
fn expect_clear_view(tab: BrowserTab, width: Int, height: Int) -> Chart {
  tab.resize(width, height)
  chart = survey(tab)
  people = Island().spots.map(spot => {
    (x, y) = chart.pixel_of(spot.at - vec2(0.5, 0.5))
    BoundingBox { x, y, width: chart.apart, height: chart.apart }
  })

  boxes = tab.bounding_boxes(css("button:not(.crosshair), .standing"))
  for box in boxes + people {
    expect box.x >= 0.0 and box.x + box.width <= F64(width)
    expect box.y >= 0.0 and box.y + box.height <= F64(height)
  }

  expect boxes.filter(box => people.any(person => person.overlaps(box))) == []
  chart
}

test "on a phone, The landslide is in the clear and stays put, and its ripple can be tapped" {
  set_time_limit(12m)
  tab = open_on_touch_screen("The landslide", 320, 640)
  for (width, height) in [(320, 640), (375, 667), (390, 664), (640, 320), (667, 375), (844, 390)] {
    chart = expect_clear_view(tab, width, height)
    touch(tab, [vec2(-4.75, 6.5)], chart: chart)
    expect headline(tab).starts_with("263 people are cut off.")
    expect shown(tab, ".purse") == "29 left in the purse"

    press(tab, "Start")
    expect expect_clear_view(tab, width, height) == chart
    _ = skip_to_result(tab)
    expect expect_clear_view(tab, width, height) == chart
    for button in ["Try again", "Clear"] { press(tab, button) }
  }
}

test "a tap on the purse changes no lane, though the town lies behind it" {
  set_time_limit(12m)
  tab = open_on_touch_screen("High Street", 390, 664)
  chart = survey(tab)
  for _ in 0..2 { tab.tap("Zoom in") }
  words = tab.bounding_box(css(".purse"))
  expect words.y + words.height < crosshair_pixel(tab).1 + 20.0 * chart.apart * 4.0
  for tool in ["Draw", "Cut"] {
    tab.tap(tool)
    tab.finger_down(css("main"), words.x + words.width / 2.0, words.y + words.height / 2.0)
    tab.finger_up()
    expect headline(tab) == all_connected and shown(tab, ".purse") == "30 left in the purse"
    expect tab.is_disabled("Undo")
  }

  // The wheel still works there.
  tab.tap("Show all")
  tab.scroll_by(css(".standing"), 0.0, -500.0)
  expect tab.is_enabled("Zoom out")
}

// The smallest windows, those on either side of each size at which the styles change, and some
// large and odd ones.
const windows: List<(Int, Int)> = [
  (320, 640), (320, 1000), (380, 640), (381, 640), (480, 640), (481, 640), (640, 640), (641, 640),
  (750, 750), (751, 751), (768, 1024), (640, 320), (640, 480), (640, 481), (740, 360), (850, 320),
  (851, 320), (932, 430), (1000, 600), (1001, 600), (1220, 320), (1221, 700), (1280, 720),
  (1920, 1080), (3000, 320),
]

fn expect_usable_controls(tab: BrowserTab, has_touch_screen: Bool) {
  boxes = tab.bounding_boxes(css("button:not(.crosshair), .standing"))
  expect boxes.filter(box => boxes.count(other => other.overlaps(box)) > 1) == []
  if has_touch_screen {
    expect tab.bounding_boxes(css(".toolbar button")).all(box => min(box.width, box.height) >= 38.0)
  }

  if tab.count(css(".standing")) == 0 { return }

  // The panel holds all of its words, and keeps the pointer from the town behind it.
  panel = tab.bounding_box(css(".standing"))
  for words in tab.bounding_boxes(css(".standing p")) {
    expect panel.y <= words.y and words.y + words.height <= panel.y + panel.height
  }

  tab.point_at(css(".standing"), 5.0, panel.height / 2.0)
}

test "in any window and at any stage, the town is in the clear and the controls can be used" {
  set_time_limit(12m)
  has_touch_screen = each(true, false)
  tab = open_town(is_drawn: false, has_touch_screen: has_touch_screen)
  pick(tab, "The lost bridge")
  planning = survey_each_window(tab, has_touch_screen)

  // This gives the longest result.
  tab.set_storage_full(true)
  expect skip_to_result(tab).ends_with("couldn't save it.")
  expect survey_each_window(tab, has_touch_screen) == planning

  pick(tab, "Free play")
  tab.press("p")
  _ = survey_each_window(tab, has_touch_screen)
}

fn survey_each_window(tab: BrowserTab, has_touch_screen: Bool) -> List<Chart> {
  windows.map(((width, height)) => {
    chart = expect_clear_view(tab, width, height)
    expect_usable_controls(tab, has_touch_screen)
    chart
  })
}
