// The keeper can always scroll without altering the tank, and a drag never scrolls.
import json
import random
import test_tabs { BoundingBox, BrowserTab, css, open_blank_tab, wait }
import ./helpers { open_stored, start_call, tally, water }
import ./point { Point }
import ./records { after_solving }

with test_tabs

const whole_page = css("html")

fn open_screen(width: Int, height: Int, is_touch: Bool) -> BrowserTab {
  tab = open_blank_tab()
  if is_touch { tab.add_touch_screen() }
  tab.resize(width, height)
  open_stored(tab, "calls", json.encode(after_solving(7)))
}

// Scrolls until the tank's top edge is this far below the window's, or as near as the page allows.
fn bring_tank_to(tab: BrowserTab, top: F64) {
  tab.scroll_by(whole_page, 0.0, tab.bounding_box(water).y - top)
  wait(1s)
}

fn is_in_sight(box: BoundingBox, width: Int, height: Int) -> Bool {
  0.0 <= box.x <= F64(width) - box.width and 0.0 <= box.y <= F64(height) - box.height
}

// Swipes straight up or down, between two heights in the window.
fn swipe(tab: BrowserTab, x: F64, from: F64, to: F64) {
  top = tab.bounding_box(whole_page).y
  tab.finger_down(whole_page, x, from - top)
  tab.finger_move(whole_page, x, to - top)
  tab.finger_up()
}

test "on a phone held sideways, the tank fits, and swipes outside it only scroll" {
  set_time_limit(120s)
  (width, height) = each((740, 360), (844, 390), (667, 375), (568, 320))
  tab = open_screen(width, height, is_touch: true)
  start_call(tab, 8)
  middle = (F64(height) - tab.bounding_box(water).height) / 2.0
  bring_tank_to(tab, middle)
  tank = tab.bounding_box(water)
  expect is_in_sight(tank, width, height)
  expect tank.width * tank.height <= 0.75 * F64(width * height)

  (x, top, bottom) = (F64(width) / 2.0, 12.0, F64(height) - 12.0)
  for _ in 0..2 { swipe(tab, x, bottom, top) }
  expect tab.bounding_boxes(css(".roster .name")).any(name => is_in_sight(name, width, height))
  bring_tank_to(tab, middle)
  swipe(tab, x, top, bottom)
  expect is_in_sight(tab.bounding_box("Serve dinner"), width, height)
  expect tally(tab) == "0 changes · Par 4"
}

test "on an upright phone, the tank is as wide as the page" {
  (width, height) = each((360, 740), (320, 480), (430, 932))
  tab = open_screen(width, height, is_touch: true)
  start_call(tab, 8)
  expect tab.bounding_box(water).width == F64(width - 22)
}

// These lie on both sides of each width at which the page is laid out anew.
const sides: List<Int> = [320, 360, 420, 480, 600, 601, 740, 900, 901, 1024, 1366, 2560]

// No scrolling can show more of the tank than all of it.
test "on every touch screen, the tank fits in its own proportions, and leaves a quarter free" {
  set_time_limit(120s)
  tab = open_screen(320, 320, is_touch: true)
  if each(false, true) { start_call(tab, 8) }
  for width in sides {
    for height in sides {
      tab.resize(width, height)
      tank = tab.bounding_box(water)
      expect is_in_sight(BoundingBox { ..tank, y: 0.0 }, width, height)
      expect (tank.height - tank.width * 580.0 / 1000.0).abs() < 0.1
      expect tank.width * tank.height <= 0.75 * F64(width * height)
    }
  }
}

test "names in the tank are as easy to read on a phone that's sideways as on one that's upright" {
  tab = open_screen(360, 740, is_touch: true)
  upright = tab.bounding_box(css(".tag", text: "Worms"))
  tab.resize(740, 360)
  expect tab.bounding_box(css(".tag", text: "Worms")).width >= upright.width
}

// A step that aims at the tank would scroll it into view, so these aim at the page.
fn on_page(tab: BrowserTab, place: Point) -> Point {
  tank = tab.bounding_box(water)
  Point { x: tank.x, y: tank.y - tab.bounding_box(whole_page).y } + place * (tank.width / 1000.0)
}

fn take_hold(tab: BrowserTab, pixel: Point, is_touch: Bool) {
  if is_touch { return tab.finger_down(whole_page, pixel.x, pixel.y) }
  tab.point_at(whole_page, pixel.x, pixel.y)
  tab.pointer_down()
}

fn lead_to(tab: BrowserTab, pixel: Point, is_touch: Bool) {
  if is_touch {
    tab.finger_move(whole_page, pixel.x, pixel.y)
  } else {
    tab.point_at(whole_page, pixel.x, pixel.y)
  }
}

// Drags in stages, and expects the page and the tank to stay put at each of them and afterward. The
// page mustn't change its length meanwhile either, since a scroll bar that came would shrink the
// tank.
fn drag_on_still_page(tab: BrowserTab, from: Point, to: Point, is_touch: Bool) {
  (page, tank) = (tab.bounding_box(whole_page), tab.bounding_box(water))
  (start, end) = (on_page(tab, from), on_page(tab, to))
  take_hold(tab, start, is_touch)
  for stage in 1..=2 {
    lead_to(tab, start + (end - start) * (F64(stage) / 2.0), is_touch)
    expect (tab.bounding_box(whole_page), tab.bounding_box(water)) == (page, tank)
  }

  if is_touch { tab.finger_up() } else { tab.pointer_up() }
  expect (tab.bounding_box(whole_page).y, tab.bounding_box(water)) == (page.y, tank)
}

test "a dragged feeder ends where it's put, and so does a fish, on a page that's scrolled" {
  set_time_limit(120s)
  (width, height, is_touch, top) =
    each((880, 600, false, 0.0), (880, 600, false, -71.0), (740, 360, true, 0.0))
  tab = open_screen(width, height, is_touch)
  start_call(tab, 1)
  bring_tank_to(tab, top)
  expect (tab.bounding_box(water).y - top).abs() < 1.0
  drag_on_still_page(tab, Point { x: 150.0, y: 170.0 }, Point { x: 110.0, y: 300.0 }, is_touch)
  expect tab.attribute("Worms feeder", "transform") == "translate(110 300)"
  expect tally(tab) == "1 change · Par 1"

  drag_on_still_page(tab, Point { x: 290.0, y: 352.0 }, Point { x: 720.0, y: 400.0 }, is_touch)
  expect tab.texts(css(".roster h3, .roster .name"))
    == ["Moss · 2 of 4", "Finn", "Gus", "Reed · 2 of 4", "Edie", "Hana"]
  expect tally(tab) == "2 changes · Par 1"
}

// Any point of the tank that's in the window.
fn point_in_sight(tab: BrowserTab, window_height: Int, edit rng: random.Rng) -> Point {
  tank = tab.bounding_box(water)
  scale = 1000.0 / tank.width
  top = max(0.0, -tank.y) * scale + 10.0
  bottom = min(tank.height, F64(window_height) - tank.y) * scale - 10.0
  Point { x: 10.0 + 980.0 * rng.float(), y: top + (bottom - top) * rng.float() }
}

fn middle_of(tab: BrowserTab, box: BoundingBox) -> Point {
  tank = tab.bounding_box(water)
  Point { x: box.x + box.width / 2.0 - tank.x, y: box.y + box.height / 2.0 - tank.y }
    * (1000.0 / tank.width)
}

// A drag can move anything in the picture, and change the length of the tally, card and roster.
test "whatever is dragged, and however far the page is scrolled, the page stands still" {
  set_time_limit(120s)
  (width, height, is_touch) =
    each((740, 360, true), (768, 1024, true), (926, 500, false), (1024, 768, false))
  tab = open_screen(width, height, is_touch)
  for label in ["Listen to the tank", "Sound"] { tab.click(label) }
  if each(true, false) { start_call(tab, 1) }

  var rng = random.new(width), drags = 0
  for top in [9000.0, -30.0, -9000.0] {
    for things in [".table", ".flesh", ".hollow"] {
      for at in 0..2 {
        bring_tank_to(tab, top)
        box = tab.bounding_boxes(css(things))[at]
        if not (0.0 < box.y + box.height / 2.0 < F64(height)) { continue }
        to = point_in_sight(tab, height, edit rng)
        drag_on_still_page(tab, middle_of(tab, box), to, is_touch)
        drags += 1
      }
    }
  }

  expect drags >= 6
}

test "the tank stays put while a piece is held through a night, and the dawn's news comes in" {
  set_time_limit(120s)
  (width, height, is_touch) = each((360, 740, true), (926, 700, false))
  tab = open_screen(width, height, is_touch)
  tab.click("Serve dinner")
  tank = tab.bounding_box(water)
  take_hold(tab, on_page(tab, Point { x: 160.0, y: 160.0 }), is_touch)
  for _ in 0..7 {
    wait(3s)
    expect tab.bounding_box(water) == tank
  }

  expect tab.has_text(css(".news"), "Night 1")
}
