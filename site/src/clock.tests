import test_tabs { open_tab, role, wait }

with test_tabs

test "the tank waits while its tab is hidden" {
  tab = open_tab("/")
  wait(500ms)
  tab.hide()
  wait(5m)
  tab.show()
  wait(100ms)
  expect tab.texts(role(:timer)) == ["Day 1 · dinner in 24 s"]
}
