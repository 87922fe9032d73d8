// A tooltip may lie over another button, and mustn't take its click.
import shading { vec2 }
import test_tabs { BrowserTab, css, role }
import ../helpers { marked_bridge }
import ./helpers as page_helpers {
  headline, next_frame, open_challenge, open_town, pick, press, shown, skip_ahead, survey, tap_at,
}

with test_tabs

fn rest_on(tab: BrowserTab, button: Str) {
  tab.hover(button)
  skip_ahead(tab, 500ms)
  expect tab.count(role(:tooltip)) == 1
}

// Unlike `click`, this doesn't wait for anything to get out of the way.
fn click_at_once(tab: BrowserTab, button: Str) {
  point_to_middle(tab, button)
  tab.pointer_down()
  tab.pointer_up()
  next_frame(tab)
}

// The step fails if anything else would take the pointer there.
fn point_to_middle(tab: BrowserTab, button: Str) {
  box = tab.bounding_box(button)
  tab.point_at(button, box.width / 2.0, box.height / 2.0)
}

test "Start and Undo work on the first click, while the other's tooltip is showing" {
  set_time_limit(12m)
  tab = open_town(is_drawn: false)
  for (width, height) in [(1280, 720), (1920, 1080)] {
    tab.resize(width, height)
    pick(tab, "High Street")
    tap_at(tab, vec2(10.25, 0.43), chart: survey(tab))
    rest_on(tab, "Undo")
    click_at_once(tab, "Start")
    expect headline(tab) == "The hats are on their way!"

    press(tab, "Try again")
    expect shown(tab, ".purse") == "29 left in the purse"
    rest_on(tab, "Start")
    click_at_once(tab, "Undo")
    expect shown(tab, ".purse") == "30 left in the purse"
  }
}

test "the pointer reaches any enabled button that any tooltip lies over" {
  set_time_limit(12m)
  tab = open_challenge("The lost bridge")
  tap_at(tab, marked_bridge)
  names = [
    "Clear", "Start", "Draw", "Cut", "Look", "Pause", "Stroll", "Dance", "Gallop",
    "Show the routes", "Peek at the picture", "Undo", "Challenges", "Zoom in",
  ]
  for (width, height) in [(1280, 720), (667, 375), (375, 667)] {
    tab.resize(width, height)
    var covered = 0
    for tipped in names.filter(name => tab.attribute(name, "data-tip") is not none) {
      rest_on(tab, tipped)
      tip = tab.bounding_box(role(:tooltip))
      for name in names.filter(other => tab.bounding_box(other).overlaps(tip)) {
        rest_on(tab, tipped)
        box = tab.bounding_box(name)
        (x, y) = (max(tip.x - box.x, 0.0), max(tip.y - box.y, 0.0))
        right = min(tip.x + tip.width - box.x, box.width)
        bottom = min(tip.y + tip.height - box.y, box.height)

        // A sliver may be just the button's rounded corner.
        if min(right - x, bottom - y) < 8.0 { continue }
        tab.point_at(name, (x + right) / 2.0, (y + bottom) / 2.0)
        covered += 1
      }

      tab.hover(css("canvas"))
      skip_ahead(tab, 500ms)
    }

    expect covered > 0
  }
}
