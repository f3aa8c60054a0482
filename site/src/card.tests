import test_tabs { css, open_tab, wait }

with test_tabs

test "the card says what a fish is doing, and the tank shows who it hears" {
  tab = open_tab("/")
  wait(1s)
  expect tab.texts(css(".beat")) == ["6.0 Hz"]
  tab.click("Ada")
  expect tab.texts(css(".portrait h2 span")) == ["261.0 Hz"]
  expect tab.texts(css(".portrait p"))
    == ["Range C–E, 261 to 333 Hz", "Jammed by Cleo, who is 6.0 Hz away.", "Hears Bo and Cleo."]
  expect tab.count(css(".thread.strong")) == 2 and tab.texts(css(".name-tag")) == ["Ada"]

  tab.click("Dov")
  expect tab.is_visible("No signal reaches it, so its pitch won't move.")
  expect tab.count(css(".thread")) == 0
  tab.click("Close")
  expect tab.count(css(".portrait")) == 0
}

test "moving a fish out ends the throb" {
  tab = open_tab("/")
  tab.set_frame_rate(5)
  wait(1s)
  tab.click("Cleo")
  tab.click("Reed")
  wait(6s)
  expect tab.texts(css(".roster h3")) == ["Moss · 2 of 4", "Reed · 2 of 4"]
  expect tab.texts(css(".roster button .reading")) == ["264", "330", "264", "396"]
  expect tab.count(css(".beat")) == 0 and tab.count(css(".caution")) == 0
  expect tab.is_visible("Humming C in peace.")
}
