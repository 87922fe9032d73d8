// Where the controls and the town are, in windows of every size.
import shading { vec2 }
import test_tabs { BoundingBox, BrowserTab, css, open_tab }
import ../helpers { marked_bridge }
import ../island/island { Island }
import ./helpers as page_helpers {
  Chart, headline, open_after_first_gale, open_challenge, open_on_touch_screen, open_town, pick,
  press, shown, skip_to_result, survey, tap_at, touch, usual_chart,
}

with test_tabs

// The smallest windows, those on either side of each size at which the styles change, some common
// screens, and some large and odd ones.
const windows: List<(Int, Int)> = [
  (320, 640), (320, 1000), (380, 640), (381, 640), (390, 760), (480, 640), (481, 640), (640, 640),
  (641, 640), (750, 750), (751, 751), (768, 1024), (640, 320), (640, 480), (640, 481), (667, 375),
  (740, 360), (791, 400), (850, 320), (851, 320), (851, 400), (932, 430), (1000, 600), (1001, 600),
  (1024, 768), (1081, 700), (1220, 320), (1221, 700), (1280, 720), (1920, 1080), (3000, 320),
]

fn control_boxes(tab: BrowserTab) -> List<BoundingBox> {
  tab.bounding_boxes(css("button:not(.crosshair), .standing"))
}

fn is_in_window(box: BoundingBox, width: Int, height: Int) -> Bool {
  0.0 <= box.x <= F64(width) - box.width and 0.0 <= box.y <= F64(height) - box.height
}

// No control sticks out of the window, or lies over another.
fn expect_controls_to_fit(tab: BrowserTab, width: Int, height: Int) {
  boxes = control_boxes(tab)
  expect boxes.filter(box => not is_in_window(box, width, height)) == []
  expect boxes.filter(box => boxes.count(other => other.overlaps(box)) > 1) == []
}

// The controls fit, everyone is in sight, and no control covers anyone.
fn expect_clear_view(tab: BrowserTab, width: Int, height: Int) -> Chart {
  tab.resize(width, height)
  chart = survey(tab)
  people = Island().spots.map(spot => {
    (x, y) = chart.pixel_of(spot.at - vec2(0.5, 0.5))
    BoundingBox { x, y, width: chart.apart, height: chart.apart }
  })

  expect_controls_to_fit(tab, width, height)
  expect is_in_window(tab.bounding_box(css(".crosshair")), width, height)
  expect people.all(person => is_in_window(person, width, height))
  expect control_boxes(tab).filter(box => people.any(person => person.overlaps(box))) == []
  chart
}

fn expect_usable_controls(tab: BrowserTab, has_touch_screen: Bool) {
  if has_touch_screen {
    expect tab.bounding_boxes(css(".toolbar button")).all(box => min(box.width, box.height) >= 38.0)
  }

  if tab.count(css(".standing")) == 0 { return }

  // The panel holds all of its words, and keeps the pointer from the town behind it.
  panel = tab.bounding_box(css(".standing"))
  for words in tab.bounding_boxes(css(".standing p")) {
    expect panel.y <= words.y and words.y + words.height <= panel.y + panel.height
  }

  tab.point_at(css(".standing"), 5.0, panel.height / 2.0)
}

fn survey_each_window(tab: BrowserTab, has_touch_screen: Bool) -> List<Chart> {
  windows.map(((width, height)) => {
    chart = expect_clear_view(tab, width, height)
    expect_usable_controls(tab, has_touch_screen)
    chart
  })
}

test "in any window and at any stage, the town is in the clear and the controls can be used" {
  set_time_limit(12m)
  has_touch_screen = each(true, false)
  tab = open_town(is_drawn: false, has_touch_screen: has_touch_screen)
  pick(tab, "The lost bridge")
  planning = survey_each_window(tab, has_touch_screen)

  // This gives the longest result.
  tab.set_storage_full(true)
  expect skip_to_result(tab).ends_with("couldn't save it.")
  expect survey_each_window(tab, has_touch_screen) == planning

  pick(tab, "Free play")
  tab.press("p")
  _ = survey_each_window(tab, has_touch_screen)
}

test "on a phone, The landslide is in the clear and stays put, and its ripple can be tapped" {
  set_time_limit(12m)
  tab = open_on_touch_screen("The landslide", 320, 640)
  for (width, height) in [(320, 640), (375, 667), (390, 664), (640, 320), (667, 375), (844, 390)] {
    chart = expect_clear_view(tab, width, height)
    touch(tab, [vec2(-4.75, 6.5)], chart: chart)
    expect headline(tab).starts_with("263 people are cut off.")
    expect shown(tab, ".purse") == "29 left in the purse"

    press(tab, "Start")
    expect expect_clear_view(tab, width, height) == chart
    _ = skip_to_result(tab)
    expect expect_clear_view(tab, width, height) == chart
    for button in ["Try again", "Clear"] { press(tab, button) }
  }
}

test "in any window, a challenge's controls are clear of the banner, even with the jam's words" {
  set_time_limit(12m)
  tab = open_challenge("The lost bridge")
  tap_at(tab, marked_bridge)
  _ = skip_to_result(tab)
  press(tab, "Try again")

  // The carpenters' offer is the longest headline.
  if each(false, true) { press(tab, "Undo") }
  for (width, height) in windows {
    tab.resize(width, height)
    expect_controls_to_fit(tab, width, height)
    banner = tab.bounding_box(css(".banner"))
    expect control_boxes(tab).filter(box => box.overlaps(banner)) == []
  }
}

test "in any window, the controls fit even if there's no GPU" {
  set_time_limit(5m)
  tab = open_tab("/")
  for (width, height) in windows {
    tab.resize(width, height)
    expect_controls_to_fit(tab, width, height)
  }
}

test "on an upright phone, the whole toolbar is clear of the zoom's buttons" {
  set_time_limit(12m)
  tab = open_after_first_gale()
  _ = expect_clear_view(tab, 390, 760)
  expect not tab.bounding_box(css(".toolbar")).overlaps(tab.bounding_box("Zoom in"))
}

fn expect_chart(tab: BrowserTab, expected: Chart) {
  chart = survey(tab)
  expect max((chart.x - expected.x).abs(), (chart.y - expected.y).abs()) < 0.05
  expect (chart.apart - expected.apart).abs() < 0.005
}

test "on a phone, the town moves up and shrinks just as far as it has to" {
  set_time_limit(12m)
  tab = open_on_touch_screen("High Street", 320, 640)
  for (width, height, y, apart) in [
    (320, 640, 317.5, 3.48), (390, 664, 306.0, 4.24), (640, 320, 144.4, 3.08),
    (844, 390, 179.4, 4.57),
  ] {
    tab.resize(width, height)
    expect_chart(tab, Chart { x: F64(width) / 2.0, y, apart })
  }

  pick(tab, "Free play")
  expect_chart(tab, Chart { x: 422.0, y: 195.0, apart: 5.0 })
}

test "in the tests' usual window, the town is in the middle in either kind of play" {
  set_time_limit(12m)
  tab = open_town(is_drawn: false)
  expect_chart(tab, usual_chart)
  pick(tab, "High Street")
  expect_chart(tab, usual_chart)
}
