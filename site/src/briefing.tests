import json
import test_tabs { BrowserTab, css, open_tab, role, wait }
import ./helpers {
  dine, drag, households, names, open_call, open_saved, open_slowly, send, start_call, tally, water,
}
import ./tank { Tank }

with test_tabs

test "a call has its own tank, with no goals, pairing, giving away or hanging" {
  tab = open_tab("/")
  at_home = ["Quiet the throb", "New tank", "Courts", "Give away…"]
  tab.click("Ada")
  expect at_home.all(label => tab.is_visible(label))
  start_call(tab, 1)
  expect tab.is_visible("Call 1 · Marta's kitchen") and tally(tab) == "0 changes · Par 1"
  expect names(tab) == ["Edie", "Finn", "Gus", "Hana"]
  tab.click("Edie")
  tab.click("Clear the water")
  expect not at_home.any(label => tab.is_visible(label)) and tab.count(css(".spares")) == 0
}

test "changes are counted as they're made, and starting again undoes them" {
  tab = open_call(2)
  for _ in 0..3 { tab.press_in("Shrimp feeder", "right") }
  drag(tab, (640.0, 400.0), (700.0, 420.0))
  expect tally(tab) == "1 change · Par 1"
  send(tab, "Milo", "Reed")
  expect tally(tab) == "1 change · Par 1"
  send(tab, "Ivo", "Reed")
  expect tally(tab) == "2 changes · Par 1"
  tab.press_in("Shrimp feeder", "right")
  expect tally(tab) == "3 changes · Par 1"

  // It takes another fish to fill Reed.
  send(tab, "Juno", "Reed")
  send(tab, "Kit", "Reed")
  tab.click("Cancel")
  expect tally(tab) == "4 changes · Par 1"
  send(tab, "Kit", "Reed")
  tab.click("Swap with Nell")
  expect tally(tab) == "5 changes · Par 1"

  wait(2s)
  tab.click("Start again")
  expect tally(tab) == "0 changes · Par 1" and households(tab) == ["Moss · 4 of 4", "Reed · 2 of 4"]
  expect tab.texts(role(:timer)) == ["Day 1 · dinner in 24 s"]
  expect tab.attribute("Shrimp feeder", "transform") == "translate(580 400)"
}

test "a shaky click on a piece costs no change" {
  tab = open_call(1)
  drag(tab, (150.0, 170.0), (154.0, 173.0))
  expect tally(tab) == "0 changes · Par 1"
}

test "a solved call says how it went, and leads to the next" {
  tab = open_call(1)
  send(tab, "Edie", "Reed")
  expect tab.count(css(".solution")) == 0
  dine(tab)
  expect tab.texts(css(".solution")) == ["Solved by ear in 1 change, at par."]
  tab.click("Next call")
  expect tab.count(css(".fish")) == 6 and tab.count(css(".solution")) == 0
}

fn founders(tab: BrowserTab) -> List<Text?> {
  [0, 1, 2, 3].map(id => tab.attribute(css(".fish:has(#glow-{id})"), "transform"))
    + tab.texts(css(".roster button .reading")).map(reading => some(reading))
}

test "home stands still during a call, and its save isn't touched" {
  tab = open_slowly()
  wait(10500ms)
  before = founders(tab)
  start_call(tab, 1)
  tab.press_in("Reed shelter", "left")
  dine(tab)
  send(tab, "Edie", "Reed")
  dine(tab)
  tab.click("Go home")
  expect tab.texts(role(:timer)) == ["Day 1 · dinner in 14 s"] and founders(tab) == before
  expect tab.stored(:local, "tank") is none
}

test "another tab's save doesn't disturb a call, and is there on coming home" {
  tab = open_call(1)
  tab.click("Edie")
  other = open_tab("/")
  send(other, "Ada", "Reed")
  other.hide()
  saved = other.stored(:local, "tank")
  expect tab.texts(css(".name-tag")) == ["Edie"]
    and households(tab) == ["Moss · 3 of 4", "Reed · 1 of 4"]

  send(tab, "Edie", "Reed")
  dine(tab)
  expect tab.count(css(".solution")) == 1 and other.stored(:local, "tank") == saved
  if each(true, false) { tab.click("Go home") } else { tab.reload() }
  expect names(tab) == ["Bo", "Cleo", "Ada", "Dov"]
  expect households(tab) == ["Moss · 2 of 4", "Reed · 2 of 4"]
}

test "another tab's new tank doesn't spoil a swap on a call" {
  tab = open_call(2)
  send(tab, "Milo", "Moss")
  tab.store(:local, "tank", json.encode(Tank(seed: 9)))
  tab.click("Swap with Ivo")
  expect tally(tab) == "1 change · Par 1"
}

test "a call neither warns of a save that can't be read, nor replaces it" {
  tab = open_saved("?")
  start_call(tab, 1)
  send(tab, "Edie", "Reed")
  expect tab.count(css(".unreadable")) == 0
  tab.click("Go home")
  expect tab.count(css(".unreadable")) == 1 and tab.stored(:local, "tank") == "?"
}

test "a piece that's held on going home isn't moved there" {
  tab = open_call(1)
  tab.point_at(water, 150.0, 170.0)
  tab.pointer_down()
  tab.press_in("Go home", "enter")
  tab.point_at(water, 500.0, 170.0)
  tab.pointer_up()
  expect tab.attribute("Worms feeder", "transform") == "translate(160 160)"
}
