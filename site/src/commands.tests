import test_tabs { css, open_tab, wait }
import ./page_helpers { count, draw, open_with, points_of, square, tap }

with test_tabs

test "Undo goes back to the moment before each change, and Redo comes forward again" {
  tab = open_with(square(400, 600))
  wait(2s)
  tab.press("p")
  body = points_of(tab, ".trunk")
  tap(tab, 500, 500)
  tab.press("p")
  wait(2s)
  tab.press("p")
  expect points_of(tab, ".trunk") != body

  tab.click("Clear")
  tab.click("Undo")
  expect count(tab, ".pin") == 1
  tab.press("ctrl+z")
  expect count(tab, ".pin") == 0 and points_of(tab, ".trunk") == body
  tab.press("ctrl+shift+z")
  expect count(tab, ".pin") == 1

  draw(tab, square(100, 300))
  expect tab.is_disabled("Redo")
}

test "a stroke that hatched nothing isn't a step to undo" {
  tab = open_tab("/")
  draw(tab, [(100, 100), (500, 500)])
  expect tab.is_disabled("Undo")
}

test "undoing the serpent that's charted charts another" {
  tab = open_with(square(400, 600))
  draw(tab, square(100, 300))
  expect tab.texts(css(".skins h2")) == ["Jörmungandr’s skins"]
  tab.click("Undo")
  expect tab.texts(css(".skins h2")) == ["Ouroboros’s skins"]
}

test "R replays the print" {
  tab = open_tab("/")
  wait(1s)
  expect count(tab, ".skin") > 1
  tab.press("r")
  expect count(tab, ".skin") == 1
}
