import test_tabs { BrowserTab, css }
import ../helpers { marked_bridge, ring }
import ./helpers as page_helpers {
  all_connected, drag_through, first_offer, headline, next_frame, open_challenge, open_town, pick,
  press, shown, skip_ahead, skip_to_result, tap_at,
}

with test_tabs

const entry_key = "best/lost_bridge"

fn bridge_entry(score: Int) -> Text {
  `{"score":2697,"plan":{"built":[{"a":1423,"b":1424}],"cut":[]}}`.replace("2697", "{score}")
}

fn first_in_menu(tab: BrowserTab) -> Text {
  tab.click("Challenges")
  words = tab.texts(css("[role=menuitem]"))[0]
  tab.press("escape")
  words
}

fn reload(tab: BrowserTab) {
  tab.reload()
  skip_ahead(tab, 750ms)
}

test "the best run outlasts a tie, a worse run, one that's given up, and a reload" {
  set_time_limit(12m)
  tab = open_challenge("The lost bridge")
  expect first_in_menu(tab) == "The lost bridge ☆☆☆"
  drag_through(tab, ring())
  tap_at(tab, marked_bridge)
  expect skip_to_result(tab) == "★★☆ 1,578 beats A new best!"
  press(tab, "Try again")
  expect skip_to_result(tab) == "★★☆ 1,578 beats Your best is still 1,578."
  for button in ["Try again", "Clear"] { press(tab, button) }
  tap_at(tab, marked_bridge)
  expect skip_to_result(tab) == "★☆☆ 2,697 beats Your best is still 1,578."
  for button in ["Try again", "Start", "Try again"] { press(tab, button) }

  reload(tab)
  expect tab.count(css(".challenge")) == 0 and tab.is_enabled("New gale")
  expect first_in_menu(tab) == "The lost bridge 1,578 beats ★★☆"
  pick(tab, "The lost bridge")
  expect shown(tab, ".purse") == "4 left in the purse" and tab.is_enabled("Start")
  expect headline(tab) == all_connected
  expect tab.count(css(".jam")) == 0 and tab.is_disabled("Undo")
}

test "the carpenters' lanes are saved with a best" {
  set_time_limit(12m)
  tab = open_challenge("The lost bridge")
  drag_through(tab, ring())
  expect skip_to_result(tab) == "★★☆ 1,578 beats A new best!"
  reload(tab)
  pick(tab, "The lost bridge")
  expect shown(tab, ".purse") == "4 left in the purse" and headline(tab) == all_connected
}

test "a saved best keeps its score, and its stars go by the challenge's targets" {
  set_time_limit(12m)
  tab = open_town(is_drawn: false)
  tab.store(:local, "best/high_street", `{"score":1852,"plan":{"built":[],"cut":[]}}`)
  reload(tab)
  pick(tab, "High Street")
  expect shown(tab, ".targets") == "★★☆ 1,900 beats ★★★ 1,600 beats"
  tab.click("Challenges")
  expect tab.texts(css("[role=menuitem]"))[4] == "High Street 1,852 beats ★★☆"
}

test "an entry that can't be believed shows no best, and the next run replaces it" {
  set_time_limit(12m)
  tab = open_town(is_drawn: false)
  tab.store(:local, entry_key, each("nonsense", bridge_entry(9).replace("1424", "2000")))
  reload(tab)
  expect first_in_menu(tab) == "The lost bridge ☆☆☆"
  pick(tab, "The lost bridge")
  expect shown(tab, ".purse") == "30 left in the purse" and headline(tab) == first_offer
  tap_at(tab, marked_bridge)
  expect skip_to_result(tab) == "★☆☆ 2,697 beats A new best!"
  expect tab.stored(:local, entry_key) == bridge_entry(2697)
}

test "of two tabs that are running at once, the better keeps the best" {
  set_time_limit(12m)
  (better, worse) = (open_challenge("The lost bridge"), open_challenge("The lost bridge"))
  drag_through(better, ring())
  for tab in [better, worse] {
    tab.show()
    tap_at(tab, marked_bridge)
    press(tab, "Start")
  }

  for tab in [better, worse] { tab.click("Skip to end") }
  skip_ahead(worse, 3s)
  expect shown(worse, ".result") == "★☆☆ 2,697 beats Your best is still 1,578."
  for tab in [better, worse] {
    expect first_in_menu(tab) == "The lost bridge 1,578 beats ★★☆"
  }

  expect worse.stored(:local, entry_key) is some(text) and text.starts_with(`{"score":1578,`)
}

test "another tab's best counts before it's heard of, and a worse one that slips in is undone" {
  set_time_limit(12m)
  tab = open_challenge("The lost bridge")
  tap_at(tab, marked_bridge)
  tab.store(:local, entry_key, bridge_entry(1500), is_heard: false)
  expect skip_to_result(tab) == "★☆☆ 2,697 beats Your best is still 1,500."
  expect first_in_menu(tab) == "The lost bridge 1,500 beats ★★★"

  tab.store(:local, entry_key, bridge_entry(1501))
  next_frame(tab)
  expect tab.stored(:local, entry_key) == bridge_entry(1500)
}

test "if saving fails, the game still plays, and saves its best when it can" {
  set_time_limit(12m)
  tab = open_challenge("The lost bridge")
  tab.set_storage_full(true)
  tap_at(tab, marked_bridge)
  expect skip_to_result(tab) == "★☆☆ 2,697 beats A new best, but this browser couldn't save it."
  pick(tab, "The lost bridge")
  expect shown(tab, ".purse") == "29 left in the purse" and tab.stored(:local, entry_key) is none

  tab.set_storage_full(false)
  expect skip_to_result(tab) == "★☆☆ 2,697 beats Your best is still 2,697."
  expect tab.stored(:local, entry_key) == bridge_entry(2697)
}
