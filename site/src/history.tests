import test_tabs { becomes_true, css, open_tab, wait }
import ./page_helpers {
  count, draw, open_cleared, open_with, points_of, saved_drawing, square, tap, tap_each,
}

with test_tabs

test "Undo goes back to the moment before each change, and Redo comes forward again" {
  tab = open_with(square(400, 600))
  wait(2s)
  tab.press("p")
  body = points_of(tab, ".trunk")
  tap(tab, 500, 500)
  tab.press("p")
  wait(2s)
  tab.press("p")
  expect points_of(tab, ".trunk") != body

  tab.click("Clear")
  tab.click("Undo")
  expect count(tab, ".pin") == 1
  tab.press("ctrl+z")
  expect count(tab, ".pin") == 0 and points_of(tab, ".trunk") == body
  tab.press("ctrl+shift+z")
  expect count(tab, ".pin") == 1

  draw(tab, square(100, 300))
  expect tab.is_disabled("Redo")
}

test "Undo and Redo of a new spacing show each print at once, save its spacing, and list nothing" {
  set_time_limit(120s)
  tab = open_cleared()
  draw(tab, square(400, 600))
  for (label, skins, spacing) in [
    ("Play", 13, "steadily"),
    ("Seldom", 8, "seldom"),
    ("Undo", 13, "steadily"),
    ("Redo", 8, "seldom"),
  ] {
    tab.click(label)
    if label is "Play" | "Seldom" { expect becomes_true(60s, () => count(tab, ".tiny") == 1) }
    expect count(tab, ".skin") == skins and count(tab, ".earlier li") == 0
    expect saved_drawing(tab).starts_with("verdigris.scales.{spacing}.draw-")
  }
}

test "only the last 50 steps can be undone" {
  set_time_limit(120s)
  tab = open_cleared()
  pins = List.filled_by(52, i => (100 + 50 * (i % 10), 100 + 50 * (i / 10)))
  tap_each(tab, pins[..2])
  first_two = saved_drawing(tab)
  tap_each(tab, pins[2..])
  expect count(tab, ".pin") == 52
  for _ in 0..50 { tab.click("Undo") }
  expect tab.is_disabled("Undo") and count(tab, ".pin") == 2 and saved_drawing(tab) == first_two
  expect tab.attribute(css(".pin:last-child"), "transform") == "translate(150.0,100.0)"
}

test "a stroke that hatched nothing isn't a step to undo" {
  tab = open_tab("/")
  draw(tab, [(100, 100), (500, 500)])
  expect tab.is_disabled("Undo")
}

test "undoing the serpent that's charted charts another" {
  tab = open_with(square(400, 600))
  draw(tab, square(100, 300))
  expect tab.texts(css(".skins h2")) == ["Jörmungandr’s skins"]
  tab.click("Undo")
  expect tab.texts(css(".skins h2")) == ["Ouroboros’s skins"]
}
