import test_tabs { BrowserTab, css, open_tab }

with test_tabs

test "each key does the same, whichever button has the focus" {
  set_time_limit(2m)
  expected = try_keys(none)
  for button in [
    "Use the tool here", "Draw", "Dance", "Show the routes", "Lanes", "New gale", "Zoom in",
  ] {
    expect try_keys(button) == expected
  }
}

// What the buttons show after each key. In this order, every one of the keys changes that.
fn try_keys(focused: Str?) -> List<Text> {
  tab = open_tab("/")
  if focused is some(button) { tab.focus(button) }
  var shown: List<Text> = [buttons_of(tab)]
  for key in ["+", "-", "+", "0", "c", "g", "l", "d", "p", "1", "2", "3", "r", "k"] {
    tab.press(key)
    expect shown.last() != buttons_of(tab)
    shown.push(buttons_of(tab))
  }

  tab.close()
  shown
}

fn buttons_of(tab: BrowserTab) -> Text {
  names = Tool.all.map(tool => tool.title)
    + Tempo.all.map(tempo => tempo.title)
    + [Overlay.routes.title, Overlay.picture.title]
  pressed = names.filter(name => tab.attribute(name, "aria-pressed") == "true")
  "{pressed.join(", ")}. Zoomed in: {tab.is_enabled("Zoom out")}"
}

test "holding K keeps the picture in sight" {
  tab = open_tab("/")
  tab.key_down("k")
  tab.key_repeat("k")
  expect tab.attribute("Peek at the picture", "aria-pressed") == "true"
}

test "no command changes anything more while its key is held" {
  tab = open_tab("/")
  for command in commands {
    chord = command.keys.replace("mod", "ctrl")
    keys = chord.split('+').list()
    for key in keys { tab.key_down(key) }
    pressed = buttons_of(tab)
    tab.key_repeat(keys[keys.size - 1])
    expect buttons_of(tab) == pressed
    for key in reverse keys { tab.key_up(key) }
  }
}
