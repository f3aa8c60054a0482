import json
import test_tabs { BrowserTab, css, open_tab, role, wait }
import ./helpers { give_away, names, open_tank }
import ./tank { packed_tank }

with test_tabs

const as_it_was: List<Text> = ["Ada", "Bo", "Edie", "Finn", "Cleo", "Dov", "Gus", "Hana"]
const courting: List<Text> = ["Ada", "Bo", "Edie", "Finn", "Cleo", "Dov"]

fn send_ada_to_reed() -> BrowserTab {
  tab = open_tank(packed_tank())
  tab.click("Ada")
  tab.click("Reed")
  tab
}

fn suitors(tab: BrowserTab) -> List<Text> { tab.texts(css(".name:has(.courting)")) }

test "a swap trades two fish's homes, ends their courtships alone, and is saved" {
  tab = send_ada_to_reed()
  expect tab.is_visible("Reed is full. The fish that you choose moves to Moss.")
  expect tab.count(css(".residents button")) == 4
  tab.click("Swap with Cleo")
  expect tab.count(role(:dialog)) == 0
  tab.reload()
  expect names(tab) == ["Bo", "Cleo", "Edie", "Finn", "Ada", "Dov", "Gus", "Hana"]
  expect suitors(tab) == ["Edie", "Finn"]
}

test "cancelling a swap changes nothing, and saves nothing" {
  tab = send_ada_to_reed()
  wait(1s)
  if each(true, false) { tab.click("Cancel") } else { tab.press("escape") }
  expect tab.count(role(:dialog)) == 0 and names(tab) == as_it_was and suitors(tab) == courting
  expect tab.stored(:local, "tank") == json.encode(packed_tank())
}

test "an answer changes nothing if another tab has given the resident away" {
  (tab, other) = (send_ada_to_reed(), open_tab("/"))
  give_away(other, "Cleo")
  tab.click("Swap with Cleo")
  expect tab.is_visible("One of those fish has moved or gone, so they didn't swap.")
  expect names(tab) == ["Ada", "Bo", "Edie", "Finn", "Dov", "Gus", "Hana"]
  expect suitors(tab) == ["Ada", "Bo", "Edie", "Finn"]
}

test "nor if another tab has moved the fish out and back" {
  (tab, other) = (send_ada_to_reed(), open_tab("/"))
  for label in ["Ada", "Reed", "Swap with Gus", "Moss", "Swap with Gus"] { other.click(label) }
  tab.click("Swap with Cleo")
  expect names(tab) == as_it_was
}

test "a swap goes ahead if another tab has changed only other things" {
  (tab, other) = (send_ada_to_reed(), open_tab("/"))
  give_away(other, "Hana")
  tab.click("Swap with Cleo")
  expect names(other) == ["Bo", "Cleo", "Edie", "Finn", "Ada", "Dov", "Gus"]
}
