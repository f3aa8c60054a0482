import json
import test_tabs { BrowserTab, css, open_tab, role, wait }
import ./helpers { dine, drag, give_away, households, names, open_saved, open_tank, send }
import ./samples { full_save }

with test_tabs

test "the tank is as it was left after a reload" {
  tab = open_tab("/")
  tab.set_frame_rate(5)
  send(tab, "Cleo", "Reed")
  tab.click("Court Dov")
  dine(tab)
  tab.reload()
  expect households(tab) == ["Moss · 2 of 4", "Reed · 3 of 4"]
  expect tab.texts(css(".news")) == ["Night 1: all 4 fish ate. Edie hatched."]
  expect tab.is_visible("Start a family")
}

test "two tabs tend one tank, and neither undoes the other's work" {
  (first, second) = (open_tab("/"), open_tab("/"))
  send(first, "Cleo", "Reed")
  second.click("Ada")
  second.click("Court Bo")
  first.press_in("Reed shelter", "left")
  for tab in [first, second] {
    expect households(tab) == ["Moss · 2 of 4", "Reed · 2 of 4"] and tab.count(css(".heart")) == 2
  }
}

test "starting over needs a yes, and lasts" {
  tab = open_tab("/")
  send(tab, "Cleo", "Reed")
  tab.click("New tank")
  tab.click("Cancel")
  expect households(tab) == ["Moss · 2 of 4", "Reed · 2 of 4"]
  tab.click("New tank")
  tab.click("Start over")
  tab.reload()
  expect households(tab) == ["Moss · 3 of 4", "Reed · 1 of 4"]
}

test "a save that breaks a rule isn't loaded" {
  var smaller = Tank()
  smaller.give_away(3)
  good = json.encode(smaller)
  (text, fish_count) = each(
    (good, 3),
    (good.replace(`"pitch":26394`, `"pitch":50000`), 4),
    (good.replace(`"home":0`, `"home":2`), 4),
    (good.replace(`"id":1`, `"id":0`), 4),
    (good.replace(`"patience":150`, `"patience":-9223372036854775808`), 4),
    (good.replace(`"shelters":[{"x":310`, `"shelters":[{"x":-9000`), 4),
    (good.replace(`{"x":850,"y":150}`, `{"x":850,"y":570}`), 4),
    (good.replace(`{"x":850,"y":150}`, `{"x":700,"y":200}`), 4),
    (good.replace(`"clear_ticks":0`, `"clear_ticks":-1`), 4),
    (good.replace(`"clear_ticks":0`, `"clear_ticks":9223372036854775807`), 4),
    (good.replace(`"place":{"x":310`, `"place":{"x":1e308`), 4),
    (good.first_bytes(40), 4),
  )
  tab = open_saved(text)
  expect tab.count(css(".fish")) == fish_count
}

test "a save is loaded only if its mates are grown roommates, each in one pair" {
  var family = Tank()
  family.rehome(2, 1)
  family.pair(0, 1)
  while family.school.size == 4 { family.tick() }
  family.rehome(2, 0)

  // Dov, who is 3, lives alone, and 4 is a fry.
  (pairs, fish_count) = each(
    (`{"first":0,"second":1}`, 5),
    (`{"first":0,"second":0}`, 4),
    (`{"first":0,"second":3}`, 4),
    (`{"first":1,"second":77}`, 4),
    (`{"first":4,"second":0}`, 4),
    (`{"first":0,"second":4}`, 4),
    (`{"first":0,"second":1},{"first":1,"second":2}`, 4),
    (`{"first":0,"second":1},{"first":0,"second":1}`, 4),
  )
  tab = open_saved(json.encode(family).replace(`"pairs":[]`, "\"pairs\":[{pairs}]"))
  expect tab.count(css(".fish")) == fish_count
}

test "the tank waits while its tab is hidden" {
  tab = open_tab("/")
  wait(500ms)
  tab.hide()
  wait(5m)
  tab.show()
  wait(100ms)
  expect tab.texts(role(:timer)) == ["Day 1 · dinner in 24 s"]
}

test "a save that can't be read is reported, and the next dawn doesn't write over it" {
  text = json.encode(Tank()).replace(`"accent":-6`, `"accent":99`)
  tab = open_saved(text)
  wait(45s)
  expect tab.stored(:local, "tank") == text
  expect tab.has_text(role(:alert), "can't be read")
}

fn is_warned(tab: BrowserTab) -> Bool { tab.count(css(".unreadable")) == 1 }

test "only a change of the keeper's replaces a save that can't be read, and only after a warning" {
  set_time_limit(120s)
  good = json.encode(Tank())
  text = each("", good.first_bytes(40), good.replace(`"home":0`, `"home":2`))
  was_open = each(false, true)
  tab = open_saved(if was_open { good } else { text })
  expect is_warned(tab) == not was_open
  tab.store(:local, "tank", text)

  always(
    () => is_warned(tab) and tab.stored(:local, "tank") == text,
    () => {
      for label in ["Dov", "Listen close", "Give away…", "Cancel", "New tank", "Cancel"] {
        tab.click(label)
      }

      wait(45s)
    },
  )

  expect tab.has_text(role(:timer), "Day 2")
  send(tab, "Cleo", "Reed")
  expect not is_warned(tab) and tab.stored(:local, "tank.unread") == text
  tab.reload()
  expect households(tab) == ["Moss · 2 of 4", "Reed · 2 of 4"] and not is_warned(tab)
}

// The full tank, with an accent that no fish can have.
fn damaged_save() -> Text {
  (before, after) = full_save.cut_text(`"accent":-6`)
  before + `"accent":99` + (after else panic("Ada's accent is -6"))
}

test "a press that changes nothing leaves a save that can't be read, and its warning" {
  set_time_limit(120s)
  tab = open_saved(damaged_save())
  always(
    () => is_warned(tab) and tab.stored(:local, "tank") == damaged_save(),
    () => {
      for label in ["Ada", "Moss", "Nobody"] { tab.click(label) }
      drag(tab, (310.0, 342.0), (330.0, 320.0))
      for label in ["Give away…", "Cancel"] { tab.click(label) }
    },
  )

  tab.reload()
  expect is_warned(tab)
  for label in ["Ada", "Reed"] { tab.click(label) }
  expect not is_warned(tab) and tab.stored(:local, "tank.unread") == damaged_save()
  founders = json.decode<Tank>(tab.stored(:local, "tank") else "")
  expect founders.school.map(fish => fish.home) == [1, 0, 0, 1]
}

// The page's own saves are spelled another way, so any that it makes here will show.
test "asking for what's already so writes no save, whichever fish or piece it's asked of" {
  set_time_limit(120s)
  text = each(damaged_save(), Text(full_save))
  tab = open_saved(text)
  shown = json.try_decode<Tank>(text) else Tank()
  always(
    () => tab.stored(:local, "tank") == text,
    () => {
      for fish in shown.school {
        tab.click(role(:button, fish.name()))
        tab.click(css("[aria-label=Shelter] [aria-pressed=true]"))
        tab.click(css("[aria-label=Mate] [aria-pressed=true]"))
      }

      // Each is held off its middle, by a pointer that reports a move but goes nowhere.
      tab.click("Listen to the tank")
      for piece in shown.layout.pieces() {
        place = shown.layout.place_of(piece) + Point { x: 23.3, y: -69.7 }
        drag(tab, (place.x, place.y), (place.x, place.y))
      }
    },
  )
}

fn ask_about_ada() -> BrowserTab {
  tab = open_saved(full_save)
  for label in ["Ada", "Give away…"] { tab.click(label) }
  tab
}

fn saved_names(tab: BrowserTab) -> List<Text> {
  json.decode<Tank>(tab.stored(:local, "tank") else "").school.map(fish => fish.name())
}

const tank_replaced = "That fish has gone, since another tab has started a new tank."

test "an answer about one tank's Ada leaves a new tank's Ada alone, and says why" {
  set_time_limit(120s)
  (tab, other) = (ask_about_ada(), open_tab("/"))
  for label in ["New tank", "Start over"] { other.click(label) }
  answer = each("Give away", "Cancel")
  tab.click(answer)
  for list in [names(tab), names(other), saved_names(tab)] {
    expect list == ["Ada", "Bo", "Cleo", "Dov"]
  }

  expect tab.is_visible(tank_replaced) == (answer == "Give away")
}

test "a gift goes ahead if another tab has given a different fish away" {
  set_time_limit(120s)
  (tab, other) = (ask_about_ada(), open_tab("/"))
  give_away(other, "Bo")
  tab.click("Give away")
  for list in [names(tab), names(other), saved_names(tab)] {
    expect list.size == 18 and not list.has("Ada") and not list.has("Bo")
  }
}

test "an answer changes nothing if another tab has given that fish away, and says why" {
  set_time_limit(120s)
  (tab, other) = (ask_about_ada(), open_tab("/"))
  give_away(other, "Ada")
  text = tab.stored(:local, "tank")
  tab.click("Give away")
  expect tab.is_visible("That fish has left the tank.")
  expect names(tab).size == 19 and tab.stored(:local, "tank") == text
}

test "a tab that was frozen while another started a new tank gives nothing away" {
  tab = ask_about_ada()
  text = json.encode(Tank(seed: 9))
  tab.hide()
  tab.store(:local, "tank", text, is_heard: false)
  tab.show()
  tab.click("Give away")
  expect tab.stored(:local, "tank") == text
  expect names(tab) == ["Ada", "Bo", "Cleo", "Dov"] and tab.is_visible(tank_replaced)
}

// Nell and Pia have been courting longest, and then Gus and Ada. Without Ohm 3 there's one berth.
fn open_with_one_berth() -> BrowserTab {
  tab = open_saved(full_save)
  give_away(tab, "Ohm 3")
  tab
}

fn lineage_of_fry(tab: BrowserTab) -> List<Text> {
  dine(tab)
  expect names(tab).size == 20 and tab.has_text(css(".news"), " Quin 3 hatched.")
  tab.click("Quin 3")
  tab.texts(css(".portrait h2 small"))
}

test "pressing the mate that a fish already has keeps the pair's berth" {
  set_time_limit(120s)
  tab = open_with_one_berth()
  for (name, mate) in [("Nell", "Pia"), ("Pia", "Nell")] {
    tab.click(role(:button, name))
    tab.click("Court {mate}")
    expect tab.has_text(css(".prospects"), "If both eat, a fry hatches")
  }

  expect lineage_of_fry(tab) == ["Fry of Nell and Pia"]
}

test "a pair that parts and courts again goes last" {
  set_time_limit(120s)
  tab = open_with_one_berth()
  for label in ["Nell", "Nobody", "Court Pia"] { tab.click(label) }
  expect lineage_of_fry(tab) == ["Fry of Gus and Ada"]
}

test "reading the save again for a gift undoes nothing, even what couldn't be saved" {
  tab = open_tank(Tank())
  tab.set_storage_full(each(false, true))
  send(tab, "Cleo", "Reed")
  wait(4500ms)
  give_away(tab, "Ada")
  expect households(tab) == ["Moss · 1 of 4", "Reed · 2 of 4"]
  expect tab.texts(role(:timer)) == ["Day 1 · dinner in 20 s"]
}
