import test_tabs { css, open_tab }

with test_tabs

test "the keeper listens wherever the water is pressed, until it's let go" {
  tab = open_tab("/")
  tab.point_at(css(".aquarium"), 500.0, 450.0)
  tab.pointer_down()
  tab.point_at(css(".aquarium"), 690.0, 300.0)
  expect tab.attribute(css(".ear"), "transform") == "translate(690 300)"
  tab.pointer_up()
  expect tab.count(css(".ear")) == 0
}

test "listening close to a fish ends when another is chosen" {
  tab = open_tab("/")
  tab.click("Dov")
  tab.click("Listen close")
  expect tab.attribute(css(".ear"), "transform") == "translate(690 340)"
  tab.click("Ada")
  expect tab.count(css(".ear")) == 0
  tab.click("Dov")
  expect tab.attribute("Listen close", "aria-pressed") == "false"
}
