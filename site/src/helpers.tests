// What the page tests share: ways to open the page, to act on it and to read it back.
import json
import test_tabs { BrowserTab, css, open_blank_tab, open_tab, role, wait }
import ./records { after_solving }
import ./tank { Tank }

pub const water = css(".aquarium")

// The tank keeps time at this rate too, and a long wait has far fewer frames to run.
const slow_frame_rate = 4

pub fn open_slowly() -> BrowserTab {
  tab = open_tab("/")
  tab.set_frame_rate(slow_frame_rate)
  tab
}

// Opens the page in a blank tab, once this text is in the browser's storage.
pub fn open_stored(tab: BrowserTab, key: Str, text: Str) -> BrowserTab {
  tab.store(:local, key, text)
  tab.visit("/")
  tab.set_frame_rate(slow_frame_rate)
  tab
}

// The text needn't be a save that can be read.
pub fn open_saved(text: Str) -> BrowserTab { open_stored(open_blank_tab(), "tank", text) }

pub fn open_tank(tank: Tank) -> BrowserTab { open_saved(json.encode(tank)) }

pub fn open_call(number: Int) -> BrowserTab {
  tab = open_stored(open_blank_tab(), "calls", json.encode(after_solving(number - 1)))
  start_call(tab, number)
  tab
}

pub fn start_call(tab: BrowserTab, number: Int) {
  tab.click("House calls")
  tab.click("Start call {number}")
}

// Serves dinner, and waits until just after dawn.
pub fn dine(tab: BrowserTab) {
  tab.click("Serve dinner")
  wait(20500ms)
}

// Sends a fish to a shelter from its card, which stays open.
pub fn send(tab: BrowserTab, name: Str, shelter: Str) {
  if not is_pressed(tab, role(:button, name)) { tab.click(role(:button, name)) }
  tab.click(role(:button, shelter))
}

pub fn give_away(tab: BrowserTab, name: Str) {
  for label in [name, "Give away…", "Give away"] { tab.click(label) }
}

// The places are in the tank's own units.
pub fn drag(tab: BrowserTab, from: (F64, F64), to: (F64, F64)) {
  tab.point_at(water, from.0, from.1)
  tab.pointer_down()
  tab.point_at(water, to.0, to.1)
  tab.pointer_up()
}

pub fn is_pressed(tab: BrowserTab, target: Str) -> Bool {
  tab.attribute(target, "aria-pressed") == "true"
}

// The fish in the roster's order, which is shelter by shelter.
pub fn names(tab: BrowserTab) -> List<Text> { tab.texts(css(".roster .name")) }

pub fn households(tab: BrowserTab) -> List<Text> { tab.texts(css(".roster h3")) }
pub fn tally(tab: BrowserTab) -> Text { tab.texts(css(".tally")).join("") }

// Where a piece is drawn, given its title.
pub fn place(tab: BrowserTab, piece: Str) -> Text? {
  tab.attribute(css("[aria-label='{piece}']"), "transform")
}
