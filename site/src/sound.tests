import random
import test_tabs { BrowserTab, open_tab }
import ./helpers { is_pressed }

with test_tabs

fn is_sounding(tab: BrowserTab) -> Bool { is_pressed(tab, "Sound") }

test "listening in a second tab silences the first, so no fish is played twice" {
  first = open_tab("/")
  first.click("Listen to the tank")
  first.hide()
  second = open_tab("/")
  expect is_sounding(first)
  second.click("Listen to the tank")
  expect is_sounding(second) and not is_sounding(first)
}

// This is one long walk, since opening three tabs in Chromium for each of many short ones is slow.
test "whatever is done in three tabs, only the one that was last turned on sounds" {
  set_time_limit(120s)
  tabs = [open_tab("/"), open_tab("/"), open_tab("/")]
  var rng = random.new(1), sounding: Int? = none
  for _ in 0..80 {
    which = rng.below(tabs.size)
    match rng.below(5) {
      0 => tabs[which].press_in("Reed shelter", "left")
      1 => {
        tabs[which].reload()
        if sounding == which { sounding = none }
      }
      else => {
        tabs[which].click("Sound")
        sounding = if sounding == which { none } else { which }
      }
    }

    for at, tab in tabs { expect is_sounding(tab) == (sounding == at) }
  }
}
