import json
import test_tabs { BrowserTab, open_tab, role, wait }
import ./helpers { give_away, households, names, open_saved, open_tank, send }
import ./samples { full_save }

with test_tabs

fn ask_about_ada() -> BrowserTab {
  tab = open_saved(full_save)
  for label in ["Ada", "Give away…"] { tab.click(label) }
  tab
}

fn saved_names(tab: BrowserTab) -> List<Text> {
  json.decode<Tank>(tab.stored(:local, "tank") else "").school.map(fish => fish.name())
}

const tank_replaced = "That fish has gone, since another tab has started a new tank."

test "an answer about one tank's Ada leaves a new tank's Ada alone, and says why" {
  set_time_limit(120s)
  (tab, other) = (ask_about_ada(), open_tab("/"))
  for label in ["New tank", "Start over"] { other.click(label) }
  answer = each("Give away", "Cancel")
  tab.click(answer)
  for list in [names(tab), names(other), saved_names(tab)] {
    expect list == ["Ada", "Bo", "Cleo", "Dov"]
  }

  expect tab.is_visible(tank_replaced) == (answer == "Give away")
}

test "a gift goes ahead if another tab has given a different fish away" {
  set_time_limit(120s)
  (tab, other) = (ask_about_ada(), open_tab("/"))
  give_away(other, "Bo")
  tab.click("Give away")
  for list in [names(tab), names(other), saved_names(tab)] {
    expect list.size == 18 and not list.has("Ada") and not list.has("Bo")
  }
}

test "an answer changes nothing if another tab has given that fish away, and says why" {
  set_time_limit(120s)
  (tab, other) = (ask_about_ada(), open_tab("/"))
  give_away(other, "Ada")
  text = tab.stored(:local, "tank")
  tab.click("Give away")
  expect tab.is_visible("That fish has left the tank.")
  expect names(tab).size == 19 and tab.stored(:local, "tank") == text
}

test "a tab that was frozen while another started a new tank gives nothing away" {
  tab = ask_about_ada()
  text = json.encode(Tank(seed: 9))
  tab.hide()
  tab.store(:local, "tank", text, is_heard: false)
  tab.show()
  tab.click("Give away")
  expect tab.stored(:local, "tank") == text
  expect names(tab) == ["Ada", "Bo", "Cleo", "Dov"] and tab.is_visible(tank_replaced)
}

test "reading the save again for a gift undoes nothing, even what couldn't be saved" {
  tab = open_tank(Tank())
  tab.set_storage_full(each(false, true))
  send(tab, "Cleo", "Reed")
  wait(4500ms)
  give_away(tab, "Ada")
  expect households(tab) == ["Moss · 1 of 4", "Reed · 2 of 4"]
  expect tab.texts(role(:timer)) == ["Day 1 · dinner in 20 s"]
}

test "a gift is refused if another tab has left only two fish, and the page says why" {
  tab = open_tank(Tank())
  for label in ["Ada", "Give away…"] { tab.click(label) }
  other = open_tab("/")
  for name in ["Bo", "Cleo"] { give_away(other, name) }
  tab.click("Give away")
  expect tab.is_visible("The tank needs its last two fish.")
  for list in [names(tab), names(other), saved_names(tab)] { expect list == ["Ada", "Dov"] }
}
