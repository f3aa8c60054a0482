import test_tabs { BrowserTab, open_tab }

with test_tabs

fn is_sounding(tab: BrowserTab) -> Bool { tab.attribute("Sound", "aria-pressed") == "true" }

test "listening in a second tab silences the first, so no fish is played twice" {
  first = open_tab("/")
  first.click("Listen to the tank")
  first.hide()
  second = open_tab("/")
  expect is_sounding(first)
  second.click("Listen to the tank")
  expect is_sounding(second) and not is_sounding(first)
}
