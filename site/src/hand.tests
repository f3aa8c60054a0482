import json
import test_tabs { css, open_tab }
import ./helpers {
  drag, households, names, open_call, open_saved, open_slowly, open_tank, place, water,
}
import ./tank { Tank }

with test_tabs

test "a click chooses a fish, and a click on the water lets it go" {
  tab = open_tab("/")
  drag(tab, (335.0, 398.0), (338.0, 398.0))
  expect tab.texts(css(".name-tag")) == ["Cleo"]
  drag(tab, (500.0, 450.0), (500.0, 450.0))
  expect tab.count(css(".name-tag")) == 0
}

test "a fish that's dragged to a shelter moves in, and one that's dropped elsewhere doesn't" {
  tab = open_tab("/")
  drag(tab, (310.0, 398.0), (850.0, 150.0))
  drag(tab, (310.0, 398.0), (1100.0, 700.0))
  expect households(tab) == ["Moss · 3 of 4", "Reed · 1 of 4"]
  drag(tab, (310.0, 398.0), (690.0, 380.0))
  expect names(tab) == ["Ada", "Bo", "Cleo", "Dov"]
  expect households(tab) == ["Moss · 2 of 4", "Reed · 2 of 4"]
}

test "a feeder follows the pointer, and the roster follows the feeder" {
  tab = open_tab("/")
  drag(tab, (860.0, 160.0), (500.0, 410.0))
  expect place(tab, "Shrimp feeder") == "translate(490 400)"
  expect tab.texts(css(".roster h2, .roster h3"))
    == ["Worms feeder", "Shrimp feeder", "Moss · 3 of 4", "Reed · 1 of 4"]
  expect tab.is_visible("No shelter is nearest to this feeder.")
  expect tab.count(css(".overheard")) == 1
  expect tab.is_visible("Fish here can jam those at Worms.")
}

test "a piece follows the least slip at home, and on a call only once it has been dragged" {
  is_on_call = each(false, true)
  tab = if is_on_call { open_call(1) } else { open_slowly() }
  (x, y) = if is_on_call { (150, 170) } else { (160, 160) }
  tab.point_at(water, F64(x), F64(y))
  tab.pointer_down()
  for (slip, is_dragging) in [(4, false), (11, false), (13, true), (4, true)] {
    tab.point_at(water, F64(x + slip), F64(y))
    shift = if is_dragging or not is_on_call { slip } else { 0 }
    expect place(tab, "Worms feeder") == "translate({x + shift} {y})"
  }
}

test "each shelter's trail leads to its nearest feeder" {
  tab = open_tab("/")
  drag(tab, (160.0, 160.0), (310.0, 120.0))
  drag(tab, (850.0, 150.0), (900.0, 340.0))
  expect tab.attribute(css(".aquarium > .trail:nth-of-type(1)"), "d") == "M 310 292 L 310 198"
  expect tab.attribute(css(".aquarium > .trail:nth-of-type(2)"), "d") == "M 768 340 L 822 340"
}

test "Escape, or an interrupted touch, leaves a dragged fish at home" {
  tab = open_tab("/")
  tab.finger_down(water, 310.0, 398.0)
  tab.finger_move(water, 690.0, 380.0)
  expect tab.count(css(".lead")) == 1 and tab.count(css(".welcome")) == 1
  if each(true, false) {
    tab.cancel_touch()
  } else {
    tab.press("escape")
    tab.finger_up()
  }

  expect tab.count(css(".lead")) == 0
  expect households(tab) == ["Moss · 3 of 4", "Reed · 1 of 4"]
}

test "a second finger neither steals a drag nor ends it" {
  tab = open_tab("/")
  tab.finger_down(water, 310.0, 398.0)
  tab.finger_down(water, 850.0, 150.0, finger: 2)
  tab.finger_move(water, 700.0, 150.0, finger: 2)
  tab.finger_up(finger: 2)
  tab.finger_move(water, 690.0, 380.0)
  tab.finger_up()
  expect place(tab, "Shrimp feeder") == "translate(850 150)"
  expect households(tab) == ["Moss · 2 of 4", "Reed · 2 of 4"]
}

test "a fish that's led to a full shelter swaps with the resident that the keeper chooses" {
  var crowded = Tank()
  crowded.rehome(2, 1)
  crowded.pair(0, 1)
  while crowded.calendar.day() == 1 { crowded.tick() }
  crowded.rehome(2, 0)
  while crowded.calendar.seconds_left() > 10 { crowded.tick() }

  tab = open_tank(crowded)
  drag(tab, (690.0, 340.0), (310.0, 370.0))
  expect names(tab) == ["Ada", "Bo", "Cleo", "Edie", "Dov"]
  tab.click("Swap with Bo")
  expect names(tab) == ["Ada", "Cleo", "Dov", "Edie", "Bo"]
  expect households(tab) == ["Moss · 4 of 4", "Reed · 1 of 4"]
}

test "a drag ends quietly if another tab starts over in the middle of it" {
  bigger = json.encode(Tank()).replace(`"shelters":[`, `"shelters":[{"x":500,"y":120},`)
  tab = open_saved(bigger)
  tab.point_at(water, 690.0, 400.0)
  tab.pointer_down()
  tab.store(:local, "tank", json.encode(Tank()))
  tab.point_at(water, 600.0, 400.0)
  tab.pointer_up()
  expect tab.count(css(".shelter")) == 2 and place(tab, "Reed shelter") == "translate(690 340)"
}

test "a dragged fish is let go at once when the window loses the focus, and stays at home" {
  tab = open_tab("/")
  tab.point_at(water, 310.0, 398.0)
  tab.pointer_down()
  tab.point_at(water, 690.0, 380.0)
  expect tab.count(css(".lead")) == 1
  tab.hide()
  expect tab.count(css(".lead")) == 0
  tab.show()
  tab.pointer_up()
  expect tab.texts(css(".name-tag")) == ["Cleo"] and tab.stored(:local, "tank") is none
  expect households(tab) == ["Moss · 3 of 4", "Reed · 1 of 4"]
}

test "a drag carries on in another tab's new tank, if that has the piece" {
  tab = open_tank(Tank())
  tab.point_at(water, 160.0, 160.0)
  tab.pointer_down()
  tab.store(:local, "tank", json.encode(Tank(seed: 9)))
  tab.point_at(water, 500.0, 160.0)
  tab.pointer_up()
  expect place(tab, "Worms feeder") == "translate(500 160)"
}
