import shading { vec2 }
import test_tabs { BrowserTab, css, role }
import ../helpers { across_the_island, first_headline, marked_bridge, ring }
import ./helpers as page_helpers {
  all_connected, drag_through, first_offer, headline, hold, next_frame, open_after_first_gale,
  open_challenge, open_town, pick, point_to, press, shown, skip_ahead, skip_to_result, survey,
  tap_at, touch,
}

with test_tabs

fn disabled_buttons(tab: BrowserTab) -> List<Text> { tab.texts(css(".toolbar button:disabled")) }

test "README.md's example goes from one star to three" {
  set_time_limit(12m)
  tab = open_challenge("High Street")
  expect skip_to_result(tab) == "★☆☆ 2,333 beats A new best!"
  press(tab, "Try again")
  expect shown(tab, ".purse") == "30 left in the purse" and tab.count(css(".jam")) == 1

  tab_to(tab, "Use the tool here", key: "shift+tab")
  for _ in 0..9 { tab.press("right") }
  for _ in 0..50 { tab.press("up") }
  tab.key_down("shift")

  // The first is just enough to empty the purse, and the second runs on to the shore.
  hold(tab, "down", repeats: each(35, 60))
  tab.key_up("shift")
  next_frame(tab)
  expect shown(tab, ".purse") == "The purse is empty."
  expect skip_to_result(tab) == "★★★ 1,574 beats A new best!"
}

test "a challenge waits for its plan, and Free play begins afresh" {
  set_time_limit(12m)
  tab = open_town(is_drawn: false)
  expect tab.count(css(".challenge")) == 0
  tab.click("Gust")
  pick(tab, "The lost bridge")
  expect shown(tab, ".targets") == "★★☆ 2,100 beats ★★★ 1,500 beats"
  for key in ["p", "n", "g"] { tab.press(key) }
  next_frame(tab)
  expect shown(tab, "[aria-label=Tool] [aria-pressed=true]") == "Draw"
  expect tab.attribute("Pause", "aria-pressed") == "true"

  tab.press("3")
  skip_ahead(tab, 1m)
  expect headline(tab) == first_offer and shown(tab, ".purse") == "30 left in the purse"
  expect shown(tab, ".count > span") == "2 of 3,571 hats home | Beat 0"
  expect disabled_buttons(tab) == ["Skip to end", "Try again", "Gust", "Undo", "Lanes", "New gale"]

  pick(tab, "Free play")
  expect headline(tab) == "A fine day, but the wind is rising…"
  expect tab.count(css(".challenge")) == 0 and disabled_buttons(tab) == ["Undo"]
}

test "S sends for the carpenters, and ends a pause" {
  set_time_limit(12m)
  tab = open_challenge("The lost bridge")
  for key in ["p", "s"] { tab.press(key) }
  expect headline(tab) == "The carpenters built 1 lane. The hats are on their way!"
  expect tab.attribute("Dance", "aria-pressed") == "true"
  expect shown(tab, ".purse") == "29 left in the purse"
  press(tab, "Skip to end")
  skip_ahead(tab, 3s)
  expect shown(tab, ".result") == "★☆☆ 2,697 beats A new best!"

  press(tab, "Try again")
  expect headline(tab) == all_connected
  press(tab, "Undo")
  expect headline(tab) == first_offer and tab.is_disabled("Undo")
}

test "in free play, S sends for nobody" {
  set_time_limit(12m)
  tab = open_after_first_gale()
  tab.press("s")
  expect headline(tab) == first_headline and tab.is_disabled("Undo")
}

test "the page says when the purse is empty, and it follows Undo and Clear" {
  set_time_limit(12m)
  tab = open_challenge("The lost bridge")
  drag_through(tab, across_the_island())
  tap_at(tab, marked_bridge)
  expect shown(tab, ".purse") == "The purse is empty." and tab.is_disabled("Start")

  // A Start that's refused doesn't end a pause either.
  for key in ["p", "s"] { tab.press(key) }
  expect headline(tab) == "{first_headline} The purse can't pay for the carpenters."
  expect tab.attribute("Pause", "aria-pressed") == "true"
  press(tab, "Undo")
  expect shown(tab, ".purse") == "30 left in the purse" and tab.is_disabled("Undo")

  tap_at(tab, marked_bridge)
  press(tab, "Clear")
  expect shown(tab, ".purse") == "30 left in the purse" and headline(tab) == first_offer
  press(tab, "Undo")
  expect shown(tab, ".purse") == "29 left in the purse" and tab.is_enabled("Start")
  expect headline(tab) == all_connected

  pick(tab, "The lost bridge")
  expect shown(tab, ".purse") == "30 left in the purse" and tab.is_disabled("Undo")
}

test "a run takes no strokes, ends in a festival that lasts, and can be tried again" {
  set_time_limit(12m)
  tab = open_challenge("The lost bridge")
  tap_at(tab, marked_bridge)
  expect headline(tab) == all_connected

  // This drag is under way as the run begins.
  point_to(tab, vec2(-9, 9))
  tab.pointer_down()
  for key in ["p", "s"] { tab.press(key) }
  point_to(tab, vec2(9, 9))
  tab.pointer_up()
  for key in ["z", "c"] { tab.press(key) }
  tap_at(tab, vec2(0, 0))
  expect headline(tab) == "The hats are on their way!" and shown(tab, ".beat") != "Beat 0"
  expect tab.attribute("Dance", "aria-pressed") == "true"
  expect disabled_buttons(tab) == ["Clear", "Start", "Gust", "Undo", "Lanes", "New gale"]

  tab.press("3")
  skip_ahead(tab, 70s)
  expect shown(tab, ".result").starts_with("★☆☆ 2,697 beats")
  skip_ahead(tab, 2m)
  expect headline(tab) == "Every hat is home. It's the king himself!"
  expect shown(tab, ".beat") == "Beat 2,697" and tab.count(css(".jam")) == 0

  press(tab, "Try again")
  expect shown(tab, ".count > span") == "2 of 3,571 hats home | Beat 0"
  expect shown(tab, ".purse") == "29 left in the purse" and tab.is_enabled("Undo")
  expect shown(tab, ".jam") == "The five busiest are ringed. The king swapped on 94% of the beats."
  pick(tab, "The lost bridge")
  expect tab.count(css(".jam")) == 0
}

test "Start keeps a tempo that's chosen, and a skip works while paused" {
  set_time_limit(12m)
  tab = open_challenge("The lost bridge")
  drag_through(tab, ring())
  tap_at(tab, marked_bridge)
  for key in ["p", "s", "p"] { tab.press(key) }
  expect headline(tab) == "The hats are on their way!" and shown(tab, ".beat") == "Beat 0"
  press(tab, "Skip to end")
  skip_ahead(tab, 3s)
  expect shown(tab, ".result").starts_with("★★☆ 1,578 beats")

  press(tab, "Try again")
  tab.press("1")
  expect skip_to_result(tab).starts_with("★★☆ 1,578 beats")
  expect tab.attribute("Stroll", "aria-pressed") == "true"
}

test "a challenge can be picked, planned, run and tried again with only a keyboard" {
  set_time_limit(12m)
  tab = open_town(is_drawn: false, reduces_motion: true)
  tab_to(tab, "Challenges")
  for key in ["down", "enter"] { tab.press(key) }
  next_frame(tab)
  tab_to(tab, "Use the tool here")
  hold(tab, "right", repeats: 22)
  hold(tab, "up", repeats: 6)
  for key in ["enter", "s"] { tab.press(key) }
  expect headline(tab) == "The hats are on their way!"
  for button in ["Skip to end", "Try again", "Clear"] {
    skip_ahead(tab, 3s)
    tab_to(tab, button)
    tab.press("enter")
  }

  expect headline(tab) == first_offer and tab.count(css(".jam")) == 1
}

fn tab_to(tab: BrowserTab, button: Str, key: Str = "tab") {
  for _ in 0..40 {
    if tab.is_focused(button) { return }
    tab.press(key)
  }

  panic("Tab never comes to {button}")
}

test "on a phone, a finger plans and starts a run, and Look and the views work during it" {
  set_time_limit(12m)
  tab = open_challenge("The lost bridge")
  tab.resize(368, 760)
  chart = survey(tab)
  expect chart.x == 184.0 and chart.y == 380.0 and (chart.apart - 4.0).abs() < 0.001
  touch(tab, [marked_bridge], chart: chart)
  expect shown(tab, ".purse") == "29 left in the purse"
  for button in ["Start", "Look", "Show the routes"] { tab.tap(button) }
  touch(tab, [vec2(10, 0)], chart: chart)
  expect headline(tab) == "The hats are on their way!"
  expect not shown(tab, ".gossip").starts_with("The king")
  expect tab.attribute("Show the routes", "aria-pressed") == "true"
}
