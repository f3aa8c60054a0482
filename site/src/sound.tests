import test_tabs { BrowserTab, open_tab }

with test_tabs

fn is_sounding(tab: BrowserTab) -> Bool { tab.attribute("Sound", "aria-pressed") == "true" }

test "listening in a second tab silences the first, so no fish is played twice" {
  first = open_tab("/")
  first.click("Listen to the tank")
  first.hide()
  second = open_tab("/")
  expect is_sounding(first)
  second.click("Listen to the tank")
  expect is_sounding(second) and not is_sounding(first)
}

type Which = Int where 0 <= it < 3
type Step = press_sound(Which) | reload(Which) | tend(Which)
type Steps = List<Step> where it.size <= 10

test "whatever is done in three tabs, only the one that was last turned on sounds" (steps: Steps) {
  set_time_limit(120s)
  tabs = [open_tab("/"), open_tab("/"), open_tab("/")]
  tabs[0].click("Sound")
  var sounding: Int? = 0
  for step in steps {
    match step {
      :press_sound(which) => {
        tabs[which].click("Sound")
        sounding = if sounding == which { none } else { which }
      }
      :reload(which) => {
        tabs[which].reload()
        if sounding == which { sounding = none }
      }
      :tend(which) => tabs[which].press_in("Reed shelter", "left")
    }

    for which, tab in tabs { expect is_sounding(tab) == (sounding == which) }
  }
}
