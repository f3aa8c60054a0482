import test_tabs { BrowserTab, becomes_true, css, open_tab, role, wait }
import ./goals { Goal }
import ./helpers { dine, open_slowly, open_tank, send }
import ./keeper { played }

with test_tabs

test "the tank opens with four fish, two shelters and two feeders" {
  tab = open_tab("/")
  expect tab.count(css(".fish")) == 4
  expect tab.texts(css(".tag")) == ["Moss", "Reed", "Worms", "Shrimp"]
}

test "feeders' names are drawn over the fish, and follow their feeders" {
  tab = open_tab("/")
  tab.press_in("Shrimp feeder", "left")
  expect tab.texts(css(".fish ~ .tag")) == ["Worms", "Shrimp"]
  expect tab.count(css(".tag ~ .fish")) == 0
  expect tab.attribute(css(".tag", text: "Shrimp"), "x") == "830"
}

test "dinner comes by itself, or when it's served" {
  tab = open_tab("/")
  tab.set_frame_rate(5)
  wait(4500ms)
  expect tab.texts(role(:timer)) == ["Day 1 · dinner in 20 s"]
  tab.click("Serve dinner")
  expect tab.texts(role(:timer)) == ["Night 1 · dawn in 20 s"]
  expect tab.is_disabled("Serve dinner")
  wait(44500ms)
  expect tab.texts(role(:timer)) == ["Night 2 · dawn in 20 s"]
}

test "the invitation turns the sound on, and the button turns it off and on again" {
  tab = open_tab("/")
  expect tab.attribute("Sound", "aria-pressed") == "false"
  tab.click("Listen to the tank")
  expect tab.attribute("Sound", "aria-pressed") == "true"
  tab.click("Sound")
  expect tab.attribute("Sound", "aria-pressed") == "false"
  expect not tab.is_visible("Listen to the tank")
  tab.click("Sound")
  expect tab.attribute("Sound", "aria-pressed") == "true"
}

test "the roster gives each fish's pitch, and says who is squeezed" {
  tab = open_tab("/")
  wait(1s)
  expect tab.texts(css(".roster h2, .roster h3"))
    == ["Worms feeder", "Moss · 3 of 4", "Shrimp feeder", "Reed · 1 of 4"]
  expect tab.texts(css(".roster button .reading")) == ["261", "330", "267", "396"]
  expect tab.texts(css(".roster .jammed .name")) == ["Ada", "Cleo"]
  expect tab.texts(css(".caution")) == ["Ada, Bo and Cleo have only 2 notes among them (C–E)."]

  // Dov's G is two thirds of the way up the scale, in a range from 327 to 498 Hz.
  expect tab.attribute(css("[aria-label=Dov] .dot"), "style") == "left: 66.7%;"
  expect tab.attribute(css("[aria-label=Dov] .range"), "style") == "left: 50.9%; right: 14.5%;"
}

test "the guide opens and closes" {
  tab = open_tab("/")
  tab.click("How it works")
  expect tab.is_visible(role(:dialog, "Keeping humming fish"))
  tab.click("Back to the tank")
  expect tab.count(role(:dialog)) == 0
}

// Opens the page on the morning when a keeper has reached this goal.
fn open_played(goal: Goal) -> BrowserTab { open_tank(played(2, until: goal)) }

test "a full tank fits a phone, with a fish chosen" {
  set_time_limit(120s)
  tab = open_played(:encore)
  tab.resize(360, 740)
  tab.click("Ada")
  expect tab.count(css(".fish")) == tab.count(css(".roster button"))
    and tab.count(css(".fish")) >= 16
  expect not tab.overflows_horizontally(css("html"))
}

test "nothing that's clicked or typed at random breaks the page" {
  set_time_limit(120s)
  tab = open_slowly()
  tab.run_random_steps(40)
}

test "each fish is drawn in its own place, in the color of its pitch" {
  tab = open_tab("/")
  (cleo, dov) = (css(".fish:has(#glow-2)"), css(".fish:has(#glow-3)"))
  expect tab.attribute(cleo, "transform") == "translate(310.0 398.0)"
  expect tab.attribute(dov, "transform") == "translate(690.0 340.0)"

  // C is a third of the way from the hue 15 to the hue 315, and G is two thirds.
  expect tab.attribute(cleo, "style") == "--hue: 115;"
    and tab.attribute(dov, "style") == "--hue: 215;"
}

test "a shelter and a feeder that have been earned can each be hung once" {
  set_time_limit(120s)
  tab = open_played(:crowd)
  tab.click("Hang a feeder")
  expect (tab.count(css(".shelter")), tab.count(css(".feeder"))) == (3, 3)
  tab.click("Hang a shelter")
  expect (tab.count(css(".shelter")), tab.count(css(".feeder"))) == (4, 3)
  expect not tab.is_visible("Hang a feeder") and not tab.is_visible("Hang a shelter")
}

test "an icon button says what it does" {
  tab = open_tab("/")
  tab.hover("New tank")
  wait(1s)
  expect tab.texts(role(:tooltip)) == ["New tank"]
}

// Ada and Cleo have gone hungry, and Bo and Cleo are courting.
fn open_troubled() -> BrowserTab {
  var tank = Tank()
  tank.serve_dinner()
  while tank.calendar.is_night() { tank.tick() }
  tank.pair(1, 2)
  open_tank(tank)
}

test "the keyboard can find out what the marks beside a fish's name mean" {
  tab = open_troubled()
  tab.focus("Bo")
  for (key, name, tip) in [
    ("shift+tab", "Ada", "Went hungry"),
    ("tab", "Bo", "Courting"),
    ("tab", "Cleo", "Courting · Went hungry"),
    ("tab", "Dov", ""),
  ] {
    tab.press(key)
    wait(1s)
    expect tab.is_focused(name) and tab.texts(role(:tooltip)).join("") == tip
  }
}

test "every tooltip is on something that the keyboard can reach" {
  tab = open_troubled()
  tab.click("Cleo")
  expect tab.count(css(".roster [data-tip]")) >= 3
  expect tab.count(css("[data-tip]:not(button)")) == 0
}

// The keeper may read for any time before sending Cleo, by day or by night.
test "README.md's first game goes as it's written" {
  set_time_limit(120s)
  tab = open_slowly()
  tab.click("Listen to the tank")
  expect tab.texts(css(".caution")) == ["Ada, Bo and Cleo have only 2 notes among them (C–E)."]
  wait(each(1s, 11s, 22s, 41s))
  send(tab, "Cleo", "Reed")
  expect becomes_true(15s, () => tab.texts(css(".scope h2")) == ["C major"])
  expect becomes_true(21s, () => tab.is_enabled("Serve dinner"))
  dine(tab)
  expect tab.has_text(css(".news"), "all 4 fish ate.") and tab.is_visible("Start a family")
  expect tab.is_enabled("Court Dov")
}
