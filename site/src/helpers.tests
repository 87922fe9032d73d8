// For tests that play the world, or look at the page. The page's window is sized so that neighbors
// are ten pixels apart.
import shading { Vec2, vec2 }
import test_tabs { BrowserTab, TestColor, css, open_blank_tab, role, wait }
import ./island/strokes { Stroke }
import ./rules/lanes { Pair }
import ./world { Tempo, World }

// The page's own world, as its first gale ends.
pub fn after_first_gale() -> World {
  var world = World(1)
  while world.phase != :sorting { world.step(0.25, :dance) }
  world
}

pub fn run_for(edit world: World, seconds: Int, tempo: Tempo) {
  for _ in 0..seconds * 4 { world.step(0.25, tempo) }
}

pub fn marked_lane(world: World) -> Pair { world.gap?.lane else panic("nobody is cut off") }

// One whole drag with Draw, in equal moves.
pub fn draw_line(edit world: World, from: Vec2, to: Vec2, moves: Int) {
  places = List.filled_by(moves + 1, k => from.mix(to, F32(k) / F32(moves)))
  for k in 0..moves {
    world.obey(:draw(Stroke { from: places[k], to: places[k + 1] }))
  }

  world.obey(:release)
}

pub fn open_town(
  is_drawn: Bool = true,
  reduces_motion: Bool = false,
  has_touch_screen: Bool = false,
) -> BrowserTab {
  tab = open_blank_tab()
  tab.add_gpu()
  if has_touch_screen { tab.add_touch_screen() }
  tab.set_gpu_drawing(is_drawn)
  tab.set_reduced_motion(reduces_motion)
  tab.resize(920, 660)
  tab.set_frame_rate(4)
  tab.visit("/")

  // The map of the land is drawn just once, on one of the first frames.
  wait(750ms)
  tab.set_gpu_drawing(false)
  tab
}

// The first gale leaves this headline, and marks the bridge that has these ends.
pub const first_headline = "546 people are cut off. Draw a bridge at Weavers' End!"
pub const near_bank = vec2(15.5, -4.33)
pub const far_bank = vec2(18.7, -5.43)

// It's never drawn, which is much quicker.
pub fn open_after_first_gale() -> BrowserTab {
  tab = open_town(is_drawn: false)
  skip_ahead(tab, 8s)
  tab
}

// It waits for the news to catch up.
pub fn headline(tab: BrowserTab) -> Text {
  skip_ahead(tab, 1s)
  tab.texts(role(:status))[0]
}

// Drawing in software is slow, so it's only turned on for long enough to take a look.
pub fn redraw(tab: BrowserTab) {
  tab.set_gpu_drawing(true)
  wait(500ms)
}

pub fn skip_ahead(tab: BrowserTab, time: Duration) {
  tab.set_gpu_drawing(false)
  wait(time)
}

// `zoom` is how far the view has been enlarged about the king.
pub fn color_of(tab: BrowserTab, place: Vec2, zoom: F64 = 1.0) -> TestColor {
  tab.color_at(
    css("canvas"),
    460.0 + F64(place.x) * 10.0 * zoom,
    330.0 + F64(place.y) * 10.0 * zoom,
  )
}

pub fn is_gold(color: TestColor) -> Bool { color.r > 220 and 150 < color.g < 225 and color.b < 110 }

pub fn is_red(color: TestColor) -> Bool { color.r > 180 and color.g < 80 and color.b < 90 }

pub fn point_to(tab: BrowserTab, place: Vec2) {
  tab.point_at(css("canvas"), 460.0 + F64(place.x) * 10.0, 330.0 + F64(place.y) * 10.0)
}

pub fn drag(tab: BrowserTab, from: Vec2, to: Vec2, moves: Int = 1) {
  point_to(tab, from)
  tab.pointer_down()
  for k in 1..=moves { point_to(tab, from.mix(to, F32(k) / F32(moves))) }
  tab.pointer_up()
}

pub fn is_water(color: TestColor) -> Bool { color.r < 70 and 100 < color.g < color.b }

pub fn hold(tab: BrowserTab, key: Str, repeats: Int) {
  tab.key_down(key)
  for _ in 0..repeats { tab.key_repeat(key) }
  tab.key_up(key)
}

// ## In a window of any size

// The king's pixel, and the pixels between neighbors.
pub data Chart { x: F64, y: F64, apart: F64 }

// Measures the whole island's view by the crosshair, which starts on the king.
pub fn survey(tab: BrowserTab) -> Chart {
  skip_ahead(tab, 500ms)
  tab.focus("Use the tool here")
  tab.press("right")
  (beside, _) = crosshair_pixel(tab)
  tab.press("left")
  (x, y) = crosshair_pixel(tab)
  tab.focus("Draw")
  Chart { x, y, apart: (beside - x) * 4.0 }
}

pub fn crosshair_pixel(tab: BrowserTab) -> (F64, F64) {
  style = tab.attribute(css(".crosshair"), "style") else panic("the crosshair has no place")
  (pixels_after("left: ", style), pixels_after("top: ", style))
}

fn pixels_after(name: Str, style: Str) -> F64 {
  style.cut_text(name).1?.cut('p').0.to_float() else panic("{style} has no {name}")
}

pub fn Chart.pixel_of(self, place: Vec2) -> (F64, F64) {
  (@x + F64(place.x) * @apart, @y + F64(place.y) * @apart)
}

// One whole press of a finger, which slides to each place after the first in eight moves.
pub fn touch(tab: BrowserTab, chart: Chart, places: [Vec2]) {
  for k, place in places {
    (x, y) = chart.pixel_of(place)
    if k == 0 { tab.finger_down(css("canvas"), x, y) } else { tab.finger_move(css("canvas"), x, y) }
  }

  tab.finger_up()
  skip_ahead(tab, 250ms)
}
