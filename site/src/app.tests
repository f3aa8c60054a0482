import test_tabs { css, open_tab, role, wait }

with test_tabs

test "the tank opens with four fish, two shelters and two feeders" {
  tab = open_tab("/")
  expect tab.count(css(".fish")) == 4
  expect tab.texts(css(".tag")) == ["Moss", "Reed", "Worms", "Shrimp"]
}

test "dinner comes by itself, or when it's served" {
  tab = open_tab("/")
  tab.set_frame_rate(5)
  wait(4500ms)
  expect tab.texts(role(:timer)) == ["Day 1 · dinner in 20 s"]
  tab.click("Serve dinner now")
  expect tab.texts(role(:timer)) == ["Night 1 · dawn in 20 s"]
  expect tab.is_disabled("Serve dinner now")
  wait(44500ms)
  expect tab.texts(role(:timer)) == ["Night 2 · dawn in 20 s"]
}

test "the invitation turns the sound on, and the button turns it off and on again" {
  tab = open_tab("/")
  expect tab.attribute("Sound", "aria-pressed") == "false"
  tab.click("Listen to the tank")
  expect tab.attribute("Sound", "aria-pressed") == "true"
  tab.click("Sound")
  expect tab.attribute("Sound", "aria-pressed") == "false"
  expect not tab.is_visible("Listen to the tank")
  tab.click("Sound")
  expect tab.attribute("Sound", "aria-pressed") == "true"
}
