import test_tabs { BrowserTab, open_tab }

with test_tabs

test "each key does the same, whichever button has the focus" {
  key = each("+", "-", "0", "c", "g", "l", "p", "1", "3", "r", "k")
  expected = screen_after(key, none)
  for button in ["Draw", "Dance", "Show the routes", "Lanes", "New gale", "Zoom in"] {
    expect screen_after(key, button) == expected
  }
}

// The keys that zoom out start from closer in, so that each key changes what the buttons show.
fn screen_after(key: Str, focused: Str?) -> Text {
  tab = open_tab("/")
  if key is "-" | "0" { tab.press("+") }
  if focused is some(button) { tab.focus(button) }
  before = buttons_of(tab)
  tab.press(key)
  after = buttons_of(tab)
  expect after != before
  tab.close()
  after
}

fn buttons_of(tab: BrowserTab) -> Text { "{tab.screen()} {tab.is_enabled("Zoom out")}" }

test "holding K keeps the picture in sight" {
  tab = open_tab("/")
  tab.key_down("k")
  tab.key_repeat("k")
  expect tab.attribute("Peek at the picture", "aria-pressed") == "true"
}

test "no command changes anything more while its key is held" {
  tab = open_tab("/")
  for command in commands {
    tab.key_down(command.keys)
    pressed = buttons_of(tab)
    tab.key_repeat(command.keys)
    expect buttons_of(tab) == pressed
    tab.key_up(command.keys)
  }
}
