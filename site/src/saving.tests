import json
import test_tabs { BrowserTab, css, open_tab, role, wait }
import ./helpers { dine, drag, households, open_saved, send }
import ./point { Point }
import ./samples { full_save }
import ./tank { Tank }

with test_tabs

test "the tank is as it was left after a reload" {
  tab = open_tab("/")
  tab.set_frame_rate(5)
  send(tab, "Cleo", "Reed")
  tab.click("Court Dov")
  dine(tab)
  tab.reload()
  expect households(tab) == ["Moss · 2 of 4", "Reed · 3 of 4"]
  expect tab.texts(css(".news")) == ["Night 1: all 4 fish ate. Edie hatched."]
  expect tab.is_visible("Start a family")
}

test "two tabs tend one tank, and neither undoes the other's work" {
  (first, second) = (open_tab("/"), open_tab("/"))
  send(first, "Cleo", "Reed")
  second.click("Ada")
  second.click("Court Bo")
  first.press_in("Reed shelter", "left")
  for tab in [first, second] {
    expect households(tab) == ["Moss · 2 of 4", "Reed · 2 of 4"] and tab.count(css(".heart")) == 2
  }
}

test "a save that breaks a rule isn't loaded" {
  var smaller = Tank()
  smaller.give_away(3)
  good = json.encode(smaller)
  (text, fish_count) = each(
    (good, 3),
    (good.replace(`"pitch":26394`, `"pitch":50000`), 4),
    (good.replace(`"home":0`, `"home":2`), 4),
    (good.replace(`"id":1`, `"id":0`), 4),
    (good.replace(`"patience":150`, `"patience":-9223372036854775808`), 4),
    (good.replace(`"shelters":[{"x":310`, `"shelters":[{"x":-9000`), 4),
    (good.replace(`{"x":850,"y":150}`, `{"x":850,"y":570}`), 4),
    (good.replace(`{"x":850,"y":150}`, `{"x":700,"y":200}`), 4),
    (good.replace(`"clear_ticks":0`, `"clear_ticks":-1`), 4),
    (good.replace(`"clear_ticks":0`, `"clear_ticks":9223372036854775807`), 4),
    (good.replace(`"place":{"x":310`, `"place":{"x":1e308`), 4),
    (good.first_bytes(40), 4),
  )
  tab = open_saved(text)
  expect tab.count(css(".fish")) == fish_count
}

test "a save is loaded only if its mates are grown roommates, each in one pair" {
  var family = Tank()
  family.rehome(2, 1)
  family.pair(0, 1)
  while family.school.size == 4 { family.tick() }
  family.rehome(2, 0)

  // Dov, who is 3, lives alone, and 4 is a fry.
  (pairs, fish_count) = each(
    (`{"first":0,"second":1}`, 5),
    (`{"first":0,"second":0}`, 4),
    (`{"first":0,"second":3}`, 4),
    (`{"first":1,"second":77}`, 4),
    (`{"first":4,"second":0}`, 4),
    (`{"first":0,"second":4}`, 4),
    (`{"first":0,"second":1},{"first":1,"second":2}`, 4),
    (`{"first":0,"second":1},{"first":0,"second":1}`, 4),
  )
  tab = open_saved(json.encode(family).replace(`"pairs":[]`, "\"pairs\":[{pairs}]"))
  expect tab.count(css(".fish")) == fish_count
}

test "a save that can't be read is reported, and the next dawn doesn't write over it" {
  text = json.encode(Tank()).replace(`"accent":-6`, `"accent":99`)
  tab = open_saved(text)
  wait(45s)
  expect tab.stored(:local, "tank") == text
  expect tab.has_text(role(:alert), "can't be read")
}

fn is_warned(tab: BrowserTab) -> Bool { tab.count(css(".unreadable")) == 1 }

test "only a change of the keeper's replaces a save that can't be read, and only after a warning" {
  set_time_limit(120s)
  good = json.encode(Tank())
  text = each("", good.first_bytes(40), good.replace(`"home":0`, `"home":2`))
  was_open = each(false, true)
  tab = open_saved(if was_open { good } else { text })
  expect is_warned(tab) == not was_open
  tab.store(:local, "tank", text)

  always(
    () => is_warned(tab) and tab.stored(:local, "tank") == text,
    () => {
      for label in ["Dov", "Listen close", "Give away…", "Cancel", "New tank", "Cancel"] {
        tab.click(label)
      }

      wait(45s)
    },
  )

  expect tab.has_text(role(:timer), "Day 2")
  send(tab, "Cleo", "Reed")
  expect not is_warned(tab) and tab.stored(:local, "tank.unread") == text
  tab.reload()
  expect households(tab) == ["Moss · 2 of 4", "Reed · 2 of 4"] and not is_warned(tab)
}

// The full tank, with an accent that no fish can have.
fn damaged_save() -> Text {
  (before, after) = full_save.cut_text(`"accent":-6`)
  before + `"accent":99` + (after else panic("Ada's accent is -6"))
}

test "a press that changes nothing leaves a save that can't be read, and its warning" {
  set_time_limit(120s)
  tab = open_saved(damaged_save())
  always(
    () => is_warned(tab) and tab.stored(:local, "tank") == damaged_save(),
    () => {
      for label in ["Ada", "Moss", "Nobody"] { tab.click(label) }
      drag(tab, (310.0, 342.0), (330.0, 320.0))
      for label in ["Give away…", "Cancel"] { tab.click(label) }
    },
  )

  tab.reload()
  expect is_warned(tab)
  for label in ["Ada", "Reed"] { tab.click(label) }
  expect not is_warned(tab) and tab.stored(:local, "tank.unread") == damaged_save()
  founders = json.decode<Tank>(tab.stored(:local, "tank") else "")
  expect founders.school.map(fish => fish.home) == [1, 0, 0, 1]
}

// The page's own saves are spelled another way, so any that it makes here will show.
test "asking for what's already so writes no save, whichever fish or piece it's asked of" {
  set_time_limit(120s)
  text = each(damaged_save(), Text(full_save))
  tab = open_saved(text)
  shown = json.try_decode<Tank>(text) else Tank()
  always(
    () => tab.stored(:local, "tank") == text,
    () => {
      for fish in shown.school {
        tab.click(role(:button, fish.name()))
        tab.click(css("[aria-label=Shelter] [aria-pressed=true]"))
        tab.click(css("[aria-label=Mate] [aria-pressed=true]"))
      }

      // Each is held off its middle, by a pointer that reports a move but goes nowhere.
      tab.click("Listen to the tank")
      for piece in shown.layout.pieces() {
        place = shown.layout.place_of(piece) + Point { x: 23.3, y: -69.7 }
        drag(tab, (place.x, place.y), (place.x, place.y))
      }
    },
  )
}
