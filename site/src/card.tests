import test_tabs { css, open_tab, role, wait }
import ./helpers { dine, households, names, open_saved }
import ./samples { full_save }

with test_tabs

test "the card says what a fish is doing, and the tank shows who it hears" {
  tab = open_tab("/")
  wait(1s)
  expect tab.texts(css(".beat")) == ["6.0 Hz"]
  tab.click("Ada")
  expect tab.texts(css(".portrait h2 span")) == ["261.0 Hz"]
  expect tab.texts(css(".portrait p"))
    == ["Range C–E, 261 to 333 Hz", "Jammed by Cleo, who is 6.0 Hz away.", "Hears Bo and Cleo."]
  expect tab.count(css(".thread.strong")) == 2 and tab.texts(css(".name-tag")) == ["Ada"]

  tab.click("Dov")
  expect tab.is_visible("No signal reaches it, so its pitch won't move.")
  expect tab.count(css(".thread")) == 0
  tab.click("Close")
  expect tab.count(css(".portrait")) == 0
}

test "moving a fish out ends the throb" {
  tab = open_tab("/")
  tab.set_frame_rate(5)
  wait(1s)
  tab.click("Cleo")
  tab.click("Reed")
  wait(6s)
  expect households(tab) == ["Moss · 2 of 4", "Reed · 2 of 4"]
  expect tab.texts(css(".roster button .reading")) == ["264", "330", "264", "396"]
  expect tab.count(css(".beat")) == 0 and tab.count(css(".caution")) == 0
  expect tab.is_visible("Humming C in peace.")
}

test "a pair court, and their fry hatches at dawn" {
  tab = open_tab("/")
  tab.set_frame_rate(5)
  tab.click("Cleo")
  tab.click("Reed")
  tab.click("Ada")
  expect not tab.is_visible("Court Cleo")
  tab.click("Court Bo")
  tab.click("Court Bo")
  expect tab.count(css(".heart")) == 2
  expect tab.is_visible("If both eat, a fry hatches at dawn, with the range A–C, C–E or E–G.")

  dine(tab)
  expect tab.texts(css(".news")) == ["Night 1: all 4 fish ate. Edie hatched."]
  expect tab.count(css(".fish")) == 5 and tab.count(css(".heart")) == 0
  tab.click("Edie")
  expect tab.is_visible("Fry of Ada and Bo") and not tab.is_visible("Court Bo")
}

test "a courtship can be called off" {
  tab = open_tab("/")
  tab.click("Ada")
  tab.click("Court Cleo")
  expect tab.texts(css(".name:has(.courting)")) == ["Ada", "Cleo"]
  tab.click("Nobody")
  expect tab.count(css(".courting")) == 0
}

test "choosing a full shelter asks for a swap" {
  tab = open_tab("/")
  tab.set_frame_rate(5)
  tab.click("Cleo")
  tab.click("Reed")
  tab.click("Court Dov")
  dine(tab)
  tab.click("Ada")
  tab.click("Reed")
  tab.click("Bo")
  tab.click("Reed")
  expect tab.is_visible("Who trades homes with Bo?")
  expect households(tab) == ["Moss · 1 of 4", "Reed · 4 of 4"]
}

test "a fish is given away only after a yes, and the last two stay" {
  tab = open_tab("/")
  tab.click("Ada")
  tab.click("Give away…")
  tab.click("Cancel")
  expect tab.count(css(".fish")) == 4
  for name in ["Bo", "Ada"] {
    tab.click(name)
    tab.click("Give away…")
    tab.click("Give away")
  }

  expect names(tab) == ["Cleo", "Dov"] and tab.count(css(".portrait")) == 0
  tab.click("Dov")
  expect tab.is_disabled("Give away…")
}

test "a neighbor behind a wall is heard only faintly" {
  tab = open_tab("/")
  tab.set_frame_rate(5)
  for _ in 0..7 { tab.press_in("Reed shelter", "left") }
  wait(3s)
  tab.click("Ada")
  expect tab.is_visible("Hears Bo and Cleo strongly, and Dov faintly.")
  expect tab.count(css(".thread")) == 3 and tab.count(css(".thread.strong")) == 2
}

test "the card's buttons fit a phone and a desk, and the keyboard can single a fish out" {
  tab = open_tab("/")
  tab.resize(each(360, 920, 1280), 740)
  tab.click("Ada")
  card = tab.bounding_box(css(".fish-card"))
  close = tab.bounding_box("Close")
  for label in ["Listen close", "Single out", "Give away…"] {
    box = tab.bounding_box(label)
    expect box.x >= card.x and box.x + box.width <= card.x + card.width
    expect box.y >= close.y + close.height
  }

  expect not tab.overflows_horizontally(css("html"))
  tab.focus("Listen close")
  tab.press("tab")
  expect tab.is_focused("Single out")
  tab.press("enter")
  expect tab.attribute("Single out", "aria-pressed") == "true"
}

test "in the full tank, a card says whose child a fish is, and why it can have no fry" {
  tab = open_saved(full_save)
  for (name, lineage, prospects) in [
    ("Ada", "Founder", "Every shelter is full, so no fry can hatch."),
    ("Gus", "Child of Bo and Ada", "Every shelter is full, so no fry can hatch."),
    ("Ohm 3", "Fry of Hana and Ada", "A fry can court once it has had a dinner."),
  ] {
    tab.click(role(:button, name))
    expect tab.texts(css(".portrait h2 small, .prospects")) == [lineage, prospects]
  }

  expect tab.texts(css("[aria-label=Mate] button")) == ["Nobody"]
}
