import test_tabs { open_tab, wait }
import ./page_helpers { count }

with test_tabs

test "R replays the print" {
  tab = open_tab("/")
  wait(1s)
  expect count(tab, ".skin") > 1
  tab.press("r")
  expect count(tab, ".skin") == 1
}
