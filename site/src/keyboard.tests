import test_tabs { BrowserTab, becomes_true, css, open_tab, wait }
import ./helpers { drag, open_call, place, tally, water }

with test_tabs

test "the arrow keys move a shelter" {
  tab = open_tab("/")
  tab.press_in("Reed shelter", "left")
  tab.press("down")
  expect place(tab, "Reed shelter") == "translate(670 360)"
}

test "after a click on a fish, Down scrolls the page, and leaves her shelter alone" {
  tab = open_call(1)
  tab.resize(1366, 600)
  drag(tab, (720.0, 346.0), (720.0, 346.0))
  tab.press("down")
  expect tab.texts(css(".portrait h2")) == ["Hana"]
  expect place(tab, "Reed shelter") == "translate(720 360)" and tally(tab) == "0 changes · Par 1"
  expect becomes_true(2s, () => tab.bounding_box(css("html")).y < 0.0)
}

// Tabs from the last button above the tank.
fn tab_to_reed(tab: BrowserTab) {
  tab.press_in("Go home", "tab")
  tab.press("tab")
}

fn is_ringed(tab: BrowserTab, piece: Str) -> Bool {
  tab.count(css("[aria-label='{piece}']:focus-visible")) == 1
}

test "a ringed piece takes the plain arrows, until a fish is chosen" {
  tab = open_call(1)
  tab_to_reed(tab)
  expect is_ringed(tab, "Reed shelter")
  for key in ["alt+right", "ctrl+right", "meta+right"] { tab.press(key) }
  expect place(tab, "Reed shelter") == "translate(720 360)" and tally(tab) == "0 changes · Par 1"
  tab.press("down")
  expect place(tab, "Reed shelter") == "translate(720 380)" and tally(tab) == "1 change · Par 1"

  wait(4s)
  drag(tab, (720.0, 366.0), (720.0, 366.0))
  expect tab.texts(css(".portrait h2")) == ["Hana"] and not is_ringed(tab, "Reed shelter")
  tab.press("down")
  expect place(tab, "Reed shelter") == "translate(720 380)"
}

test "an arrow moves a piece with Shift held too, and moving it back has still cost a change" {
  tab = open_call(1)
  tab_to_reed(tab)
  tab.press("shift+right")
  expect place(tab, "Reed shelter") == "translate(740 360)"
  tab.press("left")
  expect place(tab, "Reed shelter") == "translate(720 360)" and tally(tab) == "1 change · Par 1"
}

type Gesture = click | right_click | drag | tap | slide

fn make(tab: BrowserTab, gesture: Gesture, x: F64, y: F64) {
  match gesture {
    :click => drag(tab, (x, y), (x, y))
    :drag => drag(tab, (x, y), (x + 40.0, y))
    :right_click => {
      tab.point_at(water, x, y)
      tab.right_click(water)
    }
    :tap | :slide => {
      tab.finger_down(water, x, y)
      if gesture == :slide { tab.finger_move(water, x + 40.0, y) }
      tab.finger_up()
    }
  }
}

// Hana's middle, back, belly, nose and the tip of her tail, as call 1 starts.
const on_hana: List<(F64, F64)> = [
  (720.0, 360.0), (720.0, 346.0), (720.0, 375.0), (762.0, 361.0), (664.0, 359.0),
]

// Moss, the Worms feeder and open water.
const elsewhere: List<(F64, F64)> = [(290.0, 445.0), (150.0, 170.0), (500.0, 480.0)]

test "whatever the pointer has done, an arrow moves just the piece that's ringed, if any" {
  set_time_limit(120s)
  (gesture, was_ringed) = (each(Gesture.all), each(false, true))
  tab = open_call(1)
  for (x, y) in on_hana + elsewhere {
    tab.click("Start again")
    if was_ringed { tab_to_reed(tab) }
    make(tab, gesture, x, y)
    if on_hana.has((x, y)) and gesture != :right_click {
      expect tab.texts(css(".portrait h2")) == ["Hana"]
      expect tab.count(css(".piece:focus-visible")) == 0
    }

    pieces = ["Moss shelter", "Reed shelter", "Worms feeder", "Shrimp feeder"]
    ringed = pieces.filter(piece => is_ringed(tab, piece))
    before = Map.of(pieces, piece => (piece, place(tab, piece)))
    tab.press("left")
    expect pieces.filter(piece => before.get(piece) != some(place(tab, piece))) == ringed
  }
}
