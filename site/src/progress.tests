import json
import test_tabs { css, open_tab, role, wait }
import ./helpers { dine, open_saved }
import ./layout { Layout }
import ./point { Point }
import ./samples { full_save }
import ./tank { Tank }

with test_tabs

test "a throbbing night meets no goal" {
  tab = open_tab("/")
  tab.set_frame_rate(5)
  dine(tab)
  hungry = tab.texts(css(".name:has(.hungry)"))
  expect hungry.size >= 2 and not hungry.has("Dov")
  expect hungry.all(name => tab.has_text(css(".news"), name))
  expect tab.is_visible(role(:img, "0 of 6 goals met"))
}

test "following the page's advice meets two goals, and earns a shelter" {
  tab = open_tab("/")
  tab.set_frame_rate(5)
  expect tab.texts(css(".request")) == ["Keep 4 fish or more, and feed them all in one night."]
  tab.click("Cleo")
  tab.click("Reed")
  dine(tab)
  expect tab.is_visible("Goal met. Every fish found its dinner.")
  expect tab.is_visible("Start a family") and not tab.is_visible("Hang a shelter")

  // Cleo's card is still open. Random numbers repeat in a test, and these two fry fit in.
  for _ in 0..2 {
    tab.click("Court Dov")
    dine(tab)
  }

  dine(tab)
  expect tab.texts(css(".news")) == ["Night 4: all 6 fish ate."]
  expect tab.is_visible(role(:img, "2 of 6 goals met"))
  tab.click("Hang a shelter")
  expect tab.count(css(".shelter")) == 3 and not tab.is_visible("Hang a shelter")
}

test "the full tank has met every goal" {
  tab = open_saved(full_save)
  expect tab.texts(css(".aim b, .request")) == ["A perfect tank", "You've met every goal."]
}

// No place in this tank is clear of all seven pieces.
fn save_with_no_gap() -> Text {
  shelters = [180.0, 400.0, 600.0, 820.0].map(x => Point { x, y: 350.0 })
  feeders = [220.0, 500.0, 780.0].map(x => Point { x, y: 180.0 })
  json.encode(Tank())
    .replace(json.encode(Layout()), json.encode(Layout.of(shelters, feeders)))
    .replace(`"goal":"peace"`, `"goal":"chord"`)
}

test "a shelter that has no gap isn't hung, and the page says why" {
  tab = open_saved(save_with_no_gap())
  expect tab.is_visible("The whole chord")

  // Any save would show, since the clock has moved on.
  wait(1s)
  tab.click("Hang a shelter")
  expect tab.is_visible("There's no gap for it. Move the others closer together first.")
  expect tab.is_visible("Hang a shelter") and tab.count(css(".shelter")) == 4
  expect tab.stored(:local, "tank") == save_with_no_gap()
}
