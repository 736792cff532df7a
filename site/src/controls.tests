import test_tabs { css, open_tab, wait }
import ./page_helpers { count, open_with, points_of, square, tap }

with test_tabs

test "an example replaces what's on the sheet, and is different each time" {
  tab = open_tab("/")
  tab.click("Nest")
  expect count(tab, ".serpent") == 3
  tab.click("Labyrinth")
  first = points_of(tab, ".skin")
  tab.click("Labyrinth")
  expect count(tab, ".serpent") == 1 and points_of(tab, ".skin") != first
}

test "a new ink or pattern restyles the skins that are already there" {
  tab = open_tab("/")
  wait(1s)
  tab.click("Pause")
  second_marks = css(".band:nth-child(2) .marks")
  expect (tab.attribute(second_marks, "d") else "").contains("C")

  tab.click("Ember")
  tab.click("Beads")
  expect tab.attribute(css(".paper"), "fill") == "#f7ecdc"
  expect tab.attribute(css(".band:first-child .skin"), "fill") == "rgb(66 24 74)"
  expect (tab.attribute(second_marks, "d") else "").contains("a")
  expect tab.attribute("Ember", "aria-pressed") == "true"
}

test "shedding more often starts the print again, with more skins" {
  tab = open_with(square(400, 600))
  wait(8s)

  // It's 200 across, and has 210 ticks of life. It sheds every 17 of them, or else every 10.
  expect count(tab, ".skin") == 13
  tab.click("Steadily")
  expect count(tab, ".skin") == 13
  tab.click("Often")
  expect count(tab, ".skin") == 1
  tab.click("Fast")
  wait(2s)
  expect count(tab, ".skin") == 22
}

test "Replay puts a pin in at the moment when it first went in" {
  tab = open_with(square(400, 600))
  wait(1s)
  tap(tab, 500, 500)
  tab.click("Pause")
  tab.click("Replay")
  expect count(tab, ".skin") == 1 and count(tab, ".pin") == 0
  wait(1200ms)
  expect count(tab, ".pin") == 1
}

test "a cleared sheet is empty, and says what to do" {
  tab = open_tab("/")
  tab.click("Snare")
  tab.click("Clear")
  expect count(tab, ".serpent") + count(tab, ".skin") + count(tab, ".pin") == 0
  expect tab.is_visible("Drag on the sheet to draw a loop. Let go, and it hatches.")
  expect tab.is_disabled("Clear") and tab.is_disabled("Replay")
}
