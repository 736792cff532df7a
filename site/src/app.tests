import test_tabs { css, open_blank_tab, open_tab, wait }

with test_tabs

test "the page opens on a serpent that's already shedding, until it's paused" {
  tab = open_tab("/")
  expect tab.count(css(".serpent")) == 1 and tab.count(css(".skin")) == 1
  wait(2s)
  tab.click("Pause")
  shed = tab.count(css(".skin"))
  expect shed == 3
  wait(2s)
  expect tab.count(css(".skin")) == shed
}

test "it waits to be played for someone who has asked for less motion" {
  tab = open_blank_tab()
  tab.set_reduced_motion(true)
  tab.visit("/")
  wait(2s)
  expect tab.count(css(".skin")) == 1 and tab.is_visible("Play")
}
