import test_tabs { css, open_tab, role }
import ./helpers { dine }

with test_tabs

test "a throbbing night meets no goal" {
  tab = open_tab("/")
  tab.set_frame_rate(5)
  dine(tab)
  hungry = tab.texts(css(".name:has(.hungry)"))
  expect hungry.size >= 2 and not hungry.has("Dov")
  expect hungry.all(name => tab.has_text(css(".news"), name))
  expect tab.is_visible(role(:img, "0 of 6 goals met"))
}

test "following the page's advice meets two goals, and earns a shelter" {
  tab = open_tab("/")
  tab.set_frame_rate(5)
  expect tab.texts(css(".request")) == ["Keep 4 fish or more, and feed them all in one night."]
  tab.click("Cleo")
  tab.click("Reed")
  dine(tab)
  expect tab.is_visible("Goal met. Every fish found its dinner.")
  expect tab.is_visible("Start a family") and not tab.is_visible("Hang a shelter")

  // Cleo's card is still open. Random numbers repeat in a test, and these two fry fit in.
  for _ in 0..2 {
    tab.click("Court Dov")
    dine(tab)
  }

  dine(tab)
  expect tab.texts(css(".news")) == ["Night 4: all 6 fish ate."]
  expect tab.is_visible(role(:img, "2 of 6 goals met"))
  tab.click("Hang a shelter")
  expect tab.count(css(".shelter")) == 3 and not tab.is_visible("Hang a shelter")
}
