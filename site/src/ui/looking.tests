import shading { vec2 }
import test_tabs { BrowserTab, css, role }
import ./helpers { drag_through, open_town, skip_ahead, tap_at }

with test_tabs

test "the wheel zooms, the arrows and a Shift-drag move the view, and keys toggle the overlays" {
  set_time_limit(12m)
  tab = open_town()
  tab.press("p")
  tab.scroll_by(css("canvas"), 0.0, -500.0)
  expect tab.is_enabled("Zoom out")
  expect news_from_the_middle(tab) == "The king has the right hat."
  tab.press("right")
  expect news_from_the_middle(tab) != "The king has the right hat."
  tab.press("left")
  expect news_from_the_middle(tab) == "The king has the right hat."

  tab.press("g")
  tab.key_down("shift")
  drag_through(tab, [vec2(0, 0), vec2(8, 0)])
  tab.key_up("shift")
  expect news_from_the_middle(tab) != "The king has the right hat."
  expect tab.texts(css(".count strong")) == ["3,571"]

  for (key, overlay) in [("r", "Show the routes"), ("k", "Peek at the picture")] {
    for state in ["true", "false"] {
      tab.press(key)
      expect tab.attribute(overlay, "aria-pressed") == state
    }
  }
}

test "the arrows move the view after a button is clicked, but not while they work a menu" {
  set_time_limit(12m)
  tab = open_town()
  tab.click("Pause")
  tab.click("Zoom in")
  tab.focus("Lanes")
  for key in ["down", "down", "down", "escape"] { tab.press(key) }
  expect news_from_the_middle(tab) == "The king has the right hat."

  tab.click("Cut")
  tab.press("right")
  expect news_from_the_middle(tab) == "Rafe the potter has the right hat."
}

test "holding N calls just one gale, but holding an arrow keeps the view moving" {
  set_time_limit(12m)
  tab = open_town()
  for key in ["p", "+", "+", "+", "left", "left"] { tab.press(key) }
  for key in ["right", "n"] {
    tab.key_down(key)
    skip_ahead(tab, 4s)
    tab.key_repeat(key)
    tab.key_up(key)
  }

  skip_ahead(tab, 3s)
  expect tab.has_text(role(:status), "cut off. Draw a bridge at Weavers' End!")
  expect news_from_the_middle(tab).starts_with("The king has")
}

// Follows whoever is in the middle of the window.
fn news_from_the_middle(tab: BrowserTab) -> Text {
  tab.press("l")
  tap_at(tab, vec2(0, 0))
  skip_ahead(tab, 1s)
  tab.texts(css(".gossip"))[0]
}
