import test_tabs { BrowserTab, css, role }
import ../challenge/helpers as challenge_helpers { street_through }
import ../free_play { FreePlay }
import ../helpers { first_headline }
import ../report { Report }
import ./helpers as page_helpers {
  finish_first_run, headline, hold, next_frame, open_after_first_gale, open_challenge, open_town,
  press, shown, skip_ahead,
}
import ./tools { Tool }

with test_tabs

test "with only a keyboard, the player can build the missing bridge" {
  set_time_limit(12m)
  tab = open_town()
  skip_ahead(tab, 9s)
  expect tab.has_text(role(:status), "Draw a bridge at Weavers' End!")
  for key in ["p", "tab"] { tab.press(key) }
  hold(tab, "right", repeats: 22)
  hold(tab, "up", repeats: 6)
  tab.press("enter")
  skip_ahead(tab, 1s)
  expect tab.has_text(role(:status), "Everyone is connected.")
}

test "each tool can tap and drag from the keyboard" {
  set_time_limit(12m)
  tab = open_town()
  for key in ["p", "n"] { tab.press(key) }
  skip_ahead(tab, 7s)
  tab.press("tab")
  var twin = FreePlay(1), at = vec2(0, 0)
  twin.obey(:gale)
  while twin.world.phase == :gale { twin.step(0.25, :paused) }

  // Cut comes first, so that Draw has something to mend.
  for (key, tool) in [("c", Tool.cut), ("d", Tool.draw), ("g", Tool.gust), ("l", Tool.look)] {
    before = Report(twin.world)
    (arrow, step) = if tool == :draw { ("left", vec2(-0.25, 0)) } else { ("right", vec2(0.25, 0)) }
    tab.press(key)
    for _ in 0..6 {
      tab.press("shift+{arrow}")
      twin.obey(tool.order(Stroke { from: at, to: at + step }))
      at += step
    }

    expect_news(tab, Report(twin.world))
    for _ in 0..2 { tab.press(arrow) }
    at += step * 2
    tab.press("enter")
    twin.obey(tool.order(Stroke { from: at, to: at }))
    expect_news(tab, Report(twin.world))
    expect Report(twin.world) != before
  }
}

fn expect_news(tab: BrowserTab, expected: Report) {
  skip_ahead(tab, 1s)
  expect tab.texts(role(:status)) == [expected.headline]
  expect tab.texts(css(".gossip")) == [expected.gossip]
}

test "the crosshair's drag ends when Shift is let go, or the focus leaves" {
  set_time_limit(12m)
  tab = open_after_first_gale()
  tab.press("tab")

  // A bridge's site runs nearly due east from (17, -1.75).
  hold(tab, "right", repeats: 22)
  tab.press("right")
  hold(tab, "up", repeats: 2)
  tab.key_down("shift")
  for _ in 0..9 { tab.press("right") }
  expect headline(tab) == first_headline

  if each(true, false) { tab.key_up("shift") } else { tab.focus("Draw") }
  expect headline(tab).starts_with("Everyone is connected.")
}

test "in a challenge, its drag builds a street, which is undone a lane at a time" {
  set_time_limit(12m)
  tab = open_challenge("High Street")
  tab.focus("Use the tool here")
  for _ in 0..20 { tab.press("right") }
  tab.key_down("shift")
  for _ in 0..12 { tab.press("down") }
  tab.key_up("shift")
  next_frame(tab)
  expect shown(tab, ".purse") == "26 left in the purse"

  best = finish_first_run(tab, :high_street)
  expect best.plan.built == street_through([1790, 1865, 1941, 2016, 2092]) and best.score == 2296
  press(tab, "Try again")
  for left in 27..=30 {
    press(tab, "Undo")
    expect shown(tab, ".purse") == "{left} left in the purse"
  }

  expect tab.is_disabled("Undo")
}
