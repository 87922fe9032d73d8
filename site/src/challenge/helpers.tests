// For tests that play a challenge.
import math { tau }
import shading { Vec2, direction, vec2 }
import test_tabs { BrowserTab, css }
import ../helpers { drag, open_town, point_to, skip_ahead }
import ../island/island { Island }
import ../island/strokes { Stroke, stroke_along }
import ../rules/lanes { Pair }
import ../ui/tools { Tool }
import ./attempt { Attempt }
import ./bests { Best }
import ./challenges { Challenge }
import ./plan { Plan }

pub const marked_bridge = vec2(17.1, -4.88)

pub fn tap(edit attempt: Attempt, tool: Tool, place: Vec2) {
  draw_through(edit attempt, [place, place], tool: tool)
}

pub fn tap_lane(edit attempt: Attempt, lane: Pair) {
  site = stroke_along(lane, attempt.world.isle)
  tap(edit attempt, :draw, site.from.mix(site.to, 0.5))
}

// One whole drag.
pub fn draw_through(edit attempt: Attempt, places: [Vec2], tool: Tool = :draw) {
  for k in 1..places.size {
    attempt.obey(tool.order(Stroke { from: places[k - 1], to: places[k] }))
  }

  attempt.obey(:release)
}

pub fn across_the_island() -> List<Vec2> { List.filled_by(21, k => vec2(F32(k) * 3.6 - 36, -10)) }

pub fn ring() -> List<Vec2> { List.filled_by(25, k => direction(F32(k) * tau / 24) * 5) }

pub fn with_ring_and_bridge() -> Attempt {
  var attempt = Attempt(:lost_bridge)
  draw_through(edit attempt, ring())
  tap(edit attempt, :draw, marked_bridge)
  attempt
}

// Narrow bridges with the rest of its lanes cut. Without these, the ripple would mark more bridges
// than the purse could pay for.
pub fn only_the_canal_banks() -> Plan {
  isle = Island()
  start = Challenge.narrow_bridges.start(isle).lanes
  inland =
    start.all().filter(lane => [lane.a, lane.b].any(end => isle.bridges_from(end).is_empty()))
  Plan().minus(inland, start)
}

// Starts if it hasn't yet, and returns the score.
pub fn watch_to_the_end(edit attempt: Attempt) -> Int {
  attempt.run()
  while attempt.stage == :running { attempt.step(0.25, :gallop) }
  attempt.score() else panic("the run didn't start")
}

pub fn lanes_and_purse(attempt: Attempt) -> (Int, Int) {
  (attempt.world.town.lanes.all().size, attempt.plan.purse())
}

// ## On the page

pub const first_offer =
  "546 people are cut off. Draw a bridge at Weavers' End, or Start and leave it to the carpenters."

pub const all_connected = "Everyone is connected. Start when ready."

// It's never drawn, which is much quicker.
pub fn open_first_challenge() -> BrowserTab {
  tab = open_town(is_drawn: false)
  pick(tab, "The lost bridge")
  tab
}

pub fn open_on_touch_screen(title: Str, width: Int, height: Int) -> BrowserTab {
  tab = open_town(is_drawn: false, has_touch_screen: true)
  tab.resize(width, height)
  pick(tab, title)
  tab
}

pub fn pick(tab: BrowserTab, title: Str) {
  tab.click("Challenges")
  tab.click(css("[role=menuitem]", showing: title))
  next_frame(tab)
}

pub fn next_frame(tab: BrowserTab) { skip_ahead(tab, 250ms) }

pub fn tap_at(tab: BrowserTab, place: Vec2) {
  drag(tab, place, place)
  next_frame(tab)
}

pub fn drag_through(tab: BrowserTab, places: [Vec2]) {
  point_to(tab, places[0])
  tab.pointer_down()
  for place in places[1..] { point_to(tab, place) }
  tab.pointer_up()
  next_frame(tab)
}

pub fn press(tab: BrowserTab, button: Str) {
  tab.click(button)
  next_frame(tab)
}

// Starts, and returns what the page says of the result.
pub fn skip_to_result(tab: BrowserTab) -> Text {
  for button in ["Start", "Skip to end"] { press(tab, button) }
  while tab.count(css(".result")) == 0 { next_frame(tab) }
  shown(tab, ".result")
}

pub fn shown(tab: BrowserTab, selector: Str) -> Text { tab.texts(css(selector)).join(" | ") }

// Runs the plan and reads it from the saved best, so it only works while nothing is saved.
pub fn finish_first_run(tab: BrowserTab, challenge: Challenge) -> Best {
  _ = skip_to_result(tab)
  saved = tab.stored(:local, "best/{challenge.name}") else panic("no best was saved")
  Best.read(saved, challenge) else panic("the best can't be read")
}
