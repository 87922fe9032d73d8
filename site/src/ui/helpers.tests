// For tests that open the page.
import shading { Vec2, vec2 }
import test_tabs { BrowserTab, TestColor, css, open_blank_tab, role, wait }
import ../challenge/bests { Best }
import ../challenge/challenges { Challenge }

// ## Opening it

pub fn open_town(
  is_drawn: Bool = true,
  reduces_motion: Bool = false,
  has_touch_screen: Bool = false,
) -> BrowserTab {
  tab = open_blank_tab()
  tab.add_gpu()
  if has_touch_screen { tab.add_touch_screen() }
  tab.set_gpu_drawing(is_drawn)
  tab.set_reduced_motion(reduces_motion)
  tab.resize(920, 660)
  tab.set_frame_rate(4)
  tab.visit("/")

  // The map of the land is drawn just once, on one of the first frames.
  wait(750ms)
  tab.set_gpu_drawing(false)
  tab
}

// These three are never drawn, which is much quicker.
pub fn open_after_first_gale() -> BrowserTab {
  tab = open_town(is_drawn: false)
  skip_ahead(tab, 8s)
  tab
}

pub fn open_challenge(title: Str) -> BrowserTab {
  tab = open_town(is_drawn: false)
  pick(tab, title)
  tab
}

pub fn open_on_touch_screen(title: Str, width: Int, height: Int) -> BrowserTab {
  tab = open_town(is_drawn: false, has_touch_screen: true)
  tab.resize(width, height)
  pick(tab, title)
  tab
}

// ## Time

pub fn skip_ahead(tab: BrowserTab, time: Duration) {
  tab.set_gpu_drawing(false)
  wait(time)
}

pub fn next_frame(tab: BrowserTab) { skip_ahead(tab, 250ms) }

// Drawing in software is slow, so it's only turned on for long enough to take a look.
pub fn redraw(tab: BrowserTab) {
  tab.set_gpu_drawing(true)
  wait(500ms)
}

// ## Where places are

// The king's pixel, and the pixels between neighbors.
pub data Chart { x: F64, y: F64, apart: F64 }

// The whole island's view in the window that `open_town` gives.
pub const usual_chart = Chart { x: 460.0, y: 330.0, apart: 10.0 }

pub fn Chart.pixel_of(self, place: Vec2) -> (F64, F64) {
  (@x + F64(place.x) * @apart, @y + F64(place.y) * @apart)
}

// The view after it's been enlarged about the king.
pub fn Chart.zoomed(self, scale: F64) -> Chart { Chart { ..self, apart: @apart * scale } }

// Measures the whole island's view in any window by the crosshair, which starts on the king.
pub fn survey(tab: BrowserTab) -> Chart {
  skip_ahead(tab, 500ms)
  tab.focus("Use the tool here")
  tab.press("right")
  (beside, _) = crosshair_pixel(tab)
  tab.press("left")
  (x, y) = crosshair_pixel(tab)
  tab.focus("Draw")
  Chart { x, y, apart: (beside - x) * 4.0 }
}

pub fn crosshair_pixel(tab: BrowserTab) -> (F64, F64) {
  style = tab.attribute(css(".crosshair"), "style") else panic("the crosshair has no place")
  (pixels_after("left: ", style), pixels_after("top: ", style))
}

fn pixels_after(name: Str, style: Str) -> F64 {
  style.cut_text(name).1?.cut('p').0.to_float() else panic("{style} has no {name}")
}

// ## The mouse, a finger and the keys

pub fn point_to(tab: BrowserTab, place: Vec2, chart: Chart = usual_chart) {
  (x, y) = chart.pixel_of(place)
  tab.point_at(css("canvas"), x, y)
}

// One whole press of the mouse, which goes to each place in one move.
pub fn drag_through(tab: BrowserTab, places: [Vec2], chart: Chart = usual_chart) {
  point_to(tab, places[0], chart: chart)
  tab.pointer_down()
  for place in places[1..] { point_to(tab, place, chart: chart) }
  tab.pointer_up()
  next_frame(tab)
}

pub fn tap_at(tab: BrowserTab, place: Vec2, chart: Chart = usual_chart) {
  drag_through(tab, [place, place], chart: chart)
}

// One whole press of a finger, which slides to each place after the first in eight moves.
pub fn touch(tab: BrowserTab, places: [Vec2], chart: Chart = usual_chart) {
  for k, place in places {
    (x, y) = chart.pixel_of(place)
    if k == 0 { tab.finger_down(css("canvas"), x, y) } else { tab.finger_move(css("canvas"), x, y) }
  }

  tab.finger_up()
  next_frame(tab)
}

pub fn hold(tab: BrowserTab, key: Str, repeats: Int) {
  tab.key_down(key)
  for _ in 0..repeats { tab.key_repeat(key) }
  tab.key_up(key)
}

pub fn press(tab: BrowserTab, button: Str) {
  tab.click(button)
  next_frame(tab)
}

// ## What it shows

pub fn shown(tab: BrowserTab, selector: Str) -> Text { tab.texts(css(selector)).join(" | ") }

// It waits for the news to catch up.
pub fn headline(tab: BrowserTab) -> Text {
  skip_ahead(tab, 1s)
  tab.texts(role(:status))[0]
}

pub fn color_of(tab: BrowserTab, place: Vec2, chart: Chart = usual_chart) -> TestColor {
  (x, y) = chart.pixel_of(place)
  tab.color_at(css("canvas"), x, y)
}

pub fn is_gold(color: TestColor) -> Bool { color.r > 220 and 150 < color.g < 225 and color.b < 110 }

pub fn is_red(color: TestColor) -> Bool { color.r > 180 and color.g < 80 and color.b < 90 }

pub fn is_water(color: TestColor) -> Bool { color.r < 70 and 100 < color.g < color.b }

// ## Challenges

pub const first_offer =
  "546 people are cut off. Draw a bridge at Weavers' End, or Start and leave it to the carpenters."

pub const all_connected = "Everyone is connected. Start when ready."

pub fn pick(tab: BrowserTab, title: Str) {
  tab.click("Challenges")
  tab.click(css("[role=menuitem]", showing: title))
  next_frame(tab)
}

// Starts if it hasn't yet, and returns what the page says of the result.
pub fn skip_to_result(tab: BrowserTab) -> Text {
  if tab.is_disabled("Skip to end") { press(tab, "Start") }
  press(tab, "Skip to end")
  while tab.count(css(".result")) == 0 { next_frame(tab) }
  shown(tab, ".result")
}

// Runs the plan and reads it from the saved best, so it only works while nothing is saved.
pub fn finish_first_run(tab: BrowserTab, challenge: Challenge) -> Best {
  _ = skip_to_result(tab)
  saved = tab.stored(:local, "best/{challenge.name}") else panic("no best was saved")
  Best.read(saved, challenge) else panic("the best can't be read")
}
