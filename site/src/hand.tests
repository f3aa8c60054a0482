import json
import test_tabs { BrowserTab, becomes_true, css, open_tab, wait }
import ./helpers { drag, households, names, open_call, open_saved, open_tank, tally, water }
import ./tank { Tank }

with test_tabs

fn place(tab: BrowserTab, piece: Str) -> Text? {
  tab.attribute(css("[aria-label='{piece}']"), "transform")
}

test "a click chooses a fish, and a click on the water lets it go" {
  tab = open_tab("/")
  drag(tab, (335.0, 398.0), (338.0, 398.0))
  expect tab.texts(css(".name-tag")) == ["Cleo"]
  drag(tab, (500.0, 450.0), (500.0, 450.0))
  expect tab.count(css(".name-tag")) == 0
}

test "a fish that's dragged to a shelter moves in, and one that's dropped elsewhere doesn't" {
  tab = open_tab("/")
  drag(tab, (310.0, 398.0), (850.0, 150.0))
  drag(tab, (310.0, 398.0), (1100.0, 700.0))
  expect households(tab) == ["Moss · 3 of 4", "Reed · 1 of 4"]
  drag(tab, (310.0, 398.0), (690.0, 380.0))
  expect names(tab) == ["Ada", "Bo", "Cleo", "Dov"]
  expect households(tab) == ["Moss · 2 of 4", "Reed · 2 of 4"]
}

test "a feeder follows the pointer, and the roster follows the feeder" {
  tab = open_tab("/")
  drag(tab, (860.0, 160.0), (500.0, 410.0))
  expect place(tab, "Shrimp feeder") == "translate(490 400)"
  expect tab.texts(css(".roster h2, .roster h3"))
    == ["Worms feeder", "Shrimp feeder", "Moss · 3 of 4", "Reed · 1 of 4"]
  expect tab.is_visible("No shelter is nearest to this feeder.")
  expect tab.count(css(".overheard")) == 1
  expect tab.is_visible("Fish here can jam those at Worms.")
}

test "each shelter's trail leads to its nearest feeder" {
  tab = open_tab("/")
  drag(tab, (160.0, 160.0), (310.0, 120.0))
  drag(tab, (850.0, 150.0), (900.0, 340.0))
  expect tab.attribute(css(".aquarium > .trail:nth-of-type(1)"), "d") == "M 310 292 L 310 198"
  expect tab.attribute(css(".aquarium > .trail:nth-of-type(2)"), "d") == "M 768 340 L 822 340"
}

test "the arrow keys move a shelter" {
  tab = open_tab("/")
  tab.press_in("Reed shelter", "left")
  tab.press("down")
  expect place(tab, "Reed shelter") == "translate(670 360)"
}

test "Escape, or an interrupted touch, leaves a dragged fish at home" {
  tab = open_tab("/")
  tab.finger_down(water, 310.0, 398.0)
  tab.finger_move(water, 690.0, 380.0)
  expect tab.count(css(".lead")) == 1 and tab.count(css(".welcome")) == 1
  if each(true, false) {
    tab.cancel_touch()
  } else {
    tab.press("escape")
    tab.finger_up()
  }

  expect tab.count(css(".lead")) == 0
  expect households(tab) == ["Moss · 3 of 4", "Reed · 1 of 4"]
}

test "a second finger neither steals a drag nor ends it" {
  tab = open_tab("/")
  tab.finger_down(water, 310.0, 398.0)
  tab.finger_down(water, 850.0, 150.0, finger: 2)
  tab.finger_move(water, 700.0, 150.0, finger: 2)
  tab.finger_up(finger: 2)
  tab.finger_move(water, 690.0, 380.0)
  tab.finger_up()
  expect place(tab, "Shrimp feeder") == "translate(850 150)"
  expect households(tab) == ["Moss · 2 of 4", "Reed · 2 of 4"]
}

test "a fish that's led to a full shelter swaps with the resident that the keeper chooses" {
  var crowded = Tank()
  crowded.rehome(2, 1)
  crowded.pair(0, 1)
  while crowded.calendar.day() == 1 { crowded.tick() }
  crowded.rehome(2, 0)
  while crowded.calendar.seconds_left() > 10 { crowded.tick() }

  tab = open_tank(crowded)
  drag(tab, (690.0, 340.0), (310.0, 370.0))
  expect names(tab) == ["Ada", "Bo", "Cleo", "Edie", "Dov"]
  tab.click("Swap with Bo")
  expect names(tab) == ["Ada", "Cleo", "Dov", "Edie", "Bo"]
  expect households(tab) == ["Moss · 4 of 4", "Reed · 1 of 4"]
}

test "a drag ends quietly if another tab starts over in the middle of it" {
  bigger = json.encode(Tank()).replace(`"shelters":[`, `"shelters":[{"x":500,"y":120},`)
  tab = open_saved(bigger)
  tab.point_at(water, 690.0, 400.0)
  tab.pointer_down()
  tab.store(:local, "tank", json.encode(Tank()))
  tab.point_at(water, 600.0, 400.0)
  tab.pointer_up()
  expect tab.count(css(".shelter")) == 2 and place(tab, "Reed shelter") == "translate(690 340)"
}

test "after a click on a fish, Down scrolls the page, and leaves her shelter alone" {
  tab = open_call(1)
  tab.resize(1366, 600)
  drag(tab, (720.0, 346.0), (720.0, 346.0))
  tab.press("down")
  expect tab.texts(css(".portrait h2")) == ["Hana"]
  expect place(tab, "Reed shelter") == "translate(720 360)" and tally(tab) == "0 changes · Par 1"
  expect becomes_true(2s, () => tab.bounding_box(css("html")).y < 0.0)
}

// Tabs from the last button above the tank.
fn tab_to_reed(tab: BrowserTab) {
  tab.press_in("Go home", "tab")
  tab.press("tab")
}

fn is_ringed(tab: BrowserTab, piece: Str) -> Bool {
  tab.count(css("[aria-label='{piece}']:focus-visible")) == 1
}

test "a ringed piece takes the plain arrows, until a fish is chosen" {
  tab = open_call(1)
  tab_to_reed(tab)
  expect is_ringed(tab, "Reed shelter")
  for key in ["alt+right", "ctrl+right", "meta+right"] { tab.press(key) }
  expect place(tab, "Reed shelter") == "translate(720 360)" and tally(tab) == "0 changes · Par 1"
  tab.press("down")
  expect place(tab, "Reed shelter") == "translate(720 380)" and tally(tab) == "1 change · Par 1"

  wait(4s)
  drag(tab, (720.0, 366.0), (720.0, 366.0))
  expect tab.texts(css(".portrait h2")) == ["Hana"] and not is_ringed(tab, "Reed shelter")
  tab.press("down")
  expect place(tab, "Reed shelter") == "translate(720 380)"
}

type Gesture = click | right_click | drag | tap | slide

fn make(tab: BrowserTab, gesture: Gesture, x: F64, y: F64) {
  match gesture {
    :click => drag(tab, (x, y), (x, y))
    :drag => drag(tab, (x, y), (x + 40.0, y))
    :right_click => {
      tab.point_at(water, x, y)
      tab.right_click(water)
    }
    :tap | :slide => {
      tab.finger_down(water, x, y)
      if gesture == :slide { tab.finger_move(water, x + 40.0, y) }
      tab.finger_up()
    }
  }
}

// Hana's middle, back, belly, nose and the tip of her tail, as call 1 starts.
const on_hana: List<(F64, F64)> = [
  (720.0, 360.0), (720.0, 346.0), (720.0, 375.0), (762.0, 361.0), (664.0, 359.0),
]

// Moss, the Worms feeder and open water.
const elsewhere: List<(F64, F64)> = [(290.0, 445.0), (150.0, 170.0), (500.0, 480.0)]

test "whatever the pointer has done, an arrow moves just the piece that's ringed, if any" {
  set_time_limit(120s)
  (gesture, was_ringed) = (each(Gesture.all), each(false, true))
  tab = open_call(1)
  for (x, y) in on_hana + elsewhere {
    tab.click("Start again")
    if was_ringed { tab_to_reed(tab) }
    make(tab, gesture, x, y)
    if on_hana.has((x, y)) and gesture != :right_click {
      expect tab.texts(css(".portrait h2")) == ["Hana"]
      expect tab.count(css(".piece:focus-visible")) == 0
    }

    pieces = ["Moss shelter", "Reed shelter", "Worms feeder", "Shrimp feeder"]
    ringed = pieces.filter(piece => is_ringed(tab, piece))
    before = Map.of(pieces, piece => (piece, place(tab, piece)))
    tab.press("left")
    expect pieces.filter(piece => before.get(piece) != some(place(tab, piece))) == ringed
  }
}

test "an arrow moves a piece with Shift held too, and moving it back has still cost a change" {
  tab = open_call(1)
  tab_to_reed(tab)
  tab.press("shift+right")
  expect place(tab, "Reed shelter") == "translate(740 360)"
  tab.press("left")
  expect place(tab, "Reed shelter") == "translate(720 360)" and tally(tab) == "1 change · Par 1"
}

test "a dragged fish is let go at once when the window loses the focus, and stays at home" {
  tab = open_tab("/")
  tab.point_at(water, 310.0, 398.0)
  tab.pointer_down()
  tab.point_at(water, 690.0, 380.0)
  expect tab.count(css(".lead")) == 1
  tab.hide()
  expect tab.count(css(".lead")) == 0
  tab.show()
  tab.pointer_up()
  expect tab.texts(css(".name-tag")) == ["Cleo"] and tab.stored(:local, "tank") is none
  expect households(tab) == ["Moss · 3 of 4", "Reed · 1 of 4"]
}

test "a drag carries on in another tab's new tank, if that has the piece" {
  tab = open_tank(Tank())
  tab.point_at(water, 160.0, 160.0)
  tab.pointer_down()
  tab.store(:local, "tank", json.encode(Tank(seed: 9)))
  tab.point_at(water, 500.0, 160.0)
  tab.pointer_up()
  expect place(tab, "Worms feeder") == "translate(500 160)"
}
