import test_tabs { open_tab }
import ./helpers { households, send }

with test_tabs

test "starting over needs a yes, and lasts" {
  tab = open_tab("/")
  send(tab, "Cleo", "Reed")
  tab.click("New tank")
  tab.click("Cancel")
  expect households(tab) == ["Moss · 2 of 4", "Reed · 2 of 4"]
  tab.click("New tank")
  tab.click("Start over")
  tab.reload()
  expect households(tab) == ["Moss · 3 of 4", "Reed · 1 of 4"]
}
