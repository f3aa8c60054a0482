import json
import test_tabs { BrowserTab, css, open_tab, role, wait }
import ./helpers { dine, give_away, is_pressed, open_call, open_tank, start_call, tally, water }
import ./tank { Tank }

with test_tabs

test "the keeper listens wherever the water is pressed, until it's let go" {
  tab = open_tab("/")
  tab.point_at(water, 500.0, 450.0)
  tab.pointer_down()
  tab.point_at(water, 690.0, 300.0)
  expect tab.attribute(css(".ear"), "transform") == "translate(690 300)"
  tab.pointer_up()
  expect tab.count(css(".ear")) == 0
}

test "listening close to a fish ends when another is chosen" {
  tab = open_tab("/")
  tab.click("Dov")
  tab.click("Listen close")
  expect tab.attribute(css(".ear"), "transform") == "translate(690 340)"
  tab.click("Ada")
  expect tab.count(css(".ear")) == 0
  tab.click("Dov")
  expect tab.attribute("Listen close", "aria-pressed") == "false"
}

fn single_out(tab: BrowserTab, name: Str) {
  tab.click(role(:button, name))
  tab.click("Single out")
}

// The button is pressed, and the picture marks this fish and nothing else.
fn is_singled_out(tab: BrowserTab, id: Int) -> Bool {
  is_pressed(tab, "Single out")
    and tab.count(css(".brackets, .ear")) == 1
    and tab.attribute(css(".brackets"), "transform")
      == tab.attribute(css(".fish:has(#glow-{id})"), "transform")
}

fn is_off(tab: BrowserTab) -> Bool {
  not is_pressed(tab, "Single out") and tab.count(css(".brackets")) == 0
}

test "singling out lasts until it's pressed again, and neither saves nor turns the sound on" {
  tab = open_tab("/")
  single_out(tab, "Bo")
  expect is_singled_out(tab, 1) and not is_pressed(tab, "Sound")
  tab.click("Single out")
  expect is_off(tab) and tab.stored(:local, "tank") is none
}

test "either button turns the other off, and singling out passes to the next fish" {
  tab = open_tab("/")
  single_out(tab, "Ada")
  tab.click("Listen close")
  expect is_off(tab) and is_pressed(tab, "Listen close") and tab.count(css(".ear")) == 1
  tab.click("Single out")
  expect is_singled_out(tab, 0) and not is_pressed(tab, "Listen close")
  tab.click("Dov")
  expect is_singled_out(tab, 3)
  tab.click("Single out")
  expect is_off(tab) and not is_pressed(tab, "Listen close")
}

test "singling out on a call costs no change, and the try is still by ear" {
  tab = open_call(1)
  single_out(tab, "Hana")
  expect is_singled_out(tab, 7)
  tab.click("Edie")
  expect is_singled_out(tab, 4) and tally(tab) == "0 changes · Par 1"
  tab.click(role(:button, "Reed"))
  always(() => is_singled_out(tab, 4), () => dine(tab))
  expect tab.texts(css(".solution")) == ["Solved by ear in 1 change, at par."]
  tab.click("Next call")
  tab.click("Ivo")
  expect is_off(tab)
}

fn press_water(tab: BrowserTab) {
  tab.point_at(water, 500.0, 450.0)
  tab.pointer_down()
}

type Ending = close | name | gift | gift_elsewhere | reload | new_tank | new_tank_elsewhere | call

test "once singling out has ended, the next fish that's chosen isn't singled out" {
  tab = open_tank(Tank())
  single_out(tab, "Ada")
  expect is_singled_out(tab, 0)
  ending = each(Ending.all)
  match ending {
    :close => tab.click("Close")
    :name => tab.click(role(:button, "Ada"))
    :gift => {
      for label in ["Give away…", "Give away"] { tab.click(label) }
    }
    :gift_elsewhere => {
      other = open_tab("/")
      give_away(other, "Ada")
    }
    :reload => tab.reload()
    :new_tank => {
      for label in ["New tank", "Start over"] { tab.click(label) }
    }
    :new_tank_elsewhere => tab.store(:local, "tank", json.encode(Tank(seed: 9)))
    :call => start_call(tab, 1)
  }

  expect tab.count(css(".brackets")) == 0
  tab.click(if ending == :call { "Finn" } else { "Bo" })
  expect is_off(tab)
}

test "starting a call again ends singling out, and so does coming home" {
  (button, name) = each(("Start again", "Edie"), ("Go home", "Ada"))
  tab = open_call(1)
  single_out(tab, "Edie")
  tab.click(button)
  tab.click(name)
  expect is_off(tab)
}

test "pressing on a fish singles that one out, and pressing on open water ends it" {
  tab = open_tab("/")
  single_out(tab, "Ada")
  tab.point_at(water, 690.0, 340.0)
  tab.pointer_down()
  tab.pointer_up()
  expect is_singled_out(tab, 3)
  press_water(tab)
  tab.pointer_up()
  tab.click("Bo")
  expect is_off(tab)
}

test "a fish can be singled out while the water is still held" {
  tab = open_tab("/")
  press_water(tab)
  tab.press_in("Bo", "enter")
  expect tab.count(css(".ear")) == 1
  tab.press_in("Single out", "enter")
  expect is_singled_out(tab, 1)
}

test "singling out outlasts another tab's change, and on a call, its new tank" {
  tab = open_tank(Tank())
  single_out(tab, "Ada")
  other = open_tab("/")
  give_away(other, "Bo")
  expect tab.count(css(".fish")) == 3 and is_singled_out(tab, 0)

  start_call(tab, 1)
  single_out(tab, "Edie")
  for label in ["New tank", "Start over"] { other.click(label) }
  expect is_singled_out(tab, 4)
}

test "a day and a night end just the same with a courting fish singled out" {
  var tank = Tank()
  tank.rehome(2, 1)
  tank.pair(0, 1)
  tab = open_tank(tank)
  is_singled = each(false, true)
  if is_singled { single_out(tab, "Ada") }
  expect tab.stored(:local, "tank") == json.encode(tank)

  wait(45s)
  while tank.last_night is none { tank.tick() }
  expect tab.stored(:local, "tank") == json.encode(tank)
  expect tab.texts(css(".news")) == ["Night 1: all 4 fish ate. Edie hatched."]
  if is_singled { expect is_singled_out(tab, 0) }
}
