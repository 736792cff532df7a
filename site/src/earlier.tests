import test_tabs { BrowserTab, css, open_tab }
import ./page_helpers {
  count, draw, drawing_of, open_cleared, open_with, points_of, saved_drawing, square, surface, tap,
}

with test_tabs

// Where each entry's first stroke begins, across the sheet, to the nearest centimeter.
fn listed(tab: BrowserTab) -> List<Int> {
  List.filled_by(count(tab, ".earlier li"), i => {
    start = points_of(tab, ".earlier li:nth-child({i + 1}) path:first-of-type")[0]
    (start.x / 10.0).round().to_int_clamped()
  })
}

fn entry(number: Int) -> Text { css(".earlier li:nth-child({number}) button") }

test "a drawing outlasts examples, Clear and reloads, and comes back in its own ink" {
  set_time_limit(120s)
  tab = open_tab("/")
  for label in ["Pause", "Ember"] { tab.click(label) }
  draw(tab, square(100, 300))
  draw(tab, square(600, 900))
  for label in ["Undo", "Redo", "Nest", "Woad", "Knot"] { tab.click(label) }
  if each(false, true) { tab.reload() }
  tab.click("Clear")
  tab.reload()
  expect listed(tab) == [10] and tab.is_visible("Earlier drawings")
  tab.press_in(entry(1), "enter")
  for _ in 0..2 {
    expect count(tab, ".serpent") == 2 and tab.attribute("Ember", "aria-pressed") == "true"
    expect not tab.is_visible("Earlier drawings")
    tab.reload()
  }
}

test "a pin in a linked print lists the drawing, and choosing swaps them in one step" {
  set_time_limit(120s)
  tab = open_with(square(100, 300))
  tab.visit("/#woad.beads.often.draw-0-c8c8ioc8ioio.pin-0-hkfk")
  expect listed(tab).is_empty()
  tap(tab, 100, 100)
  tab.reload()
  expect listed(tab) == [10]
  triangle = tab.stored(:local, "design")
  tab.click(entry(1))
  expect listed(tab) == [39] and count(tab, ".earlier circle") == 2
  tab.click("Undo")
  expect listed(tab) == [10] and tab.stored(:local, "design") == triangle
  expect tab.attribute("Woad", "aria-pressed") == "true"
}

test "the list keeps the newest eight, and fits a phone" {
  set_time_limit(120s)
  tab = open_tab("/")
  for i in 1..=9 {
    draw(tab, square(50 * i, 50 * i + 200))
    tab.click("Clear")
  }

  newest = listed(tab)
  expect newest == [45, 40, 35, 30, 25, 20, 15, 10]
  for label in ["Undo", "Clear"] { tab.click(label) }
  expect listed(tab) == newest
  tab.click(entry(8))
  tab.click("Undo")
  expect listed(tab) == newest
  tab.resize(320, 640)
  expect not tab.overflows_horizontally(css("html"))
}

test "two tabs lose neither drawing, even when storage is full" {
  set_time_limit(120s)
  idle = open_tab("/")
  tab = open_with(square(100, 300))
  draw(idle, square(400, 600))
  expect listed(idle) == [10]
  tap(tab, 900, 900)
  expect listed(tab) == [40]
  tab.set_storage_full(true)
  tab.click(entry(1))
  tab.reload()
  expect listed(tab) == [40] and count(tab, ".pin") == 1
}

test "a symmetric drawing's thumbnail has every copy, and it comes back with the same print" {
  set_time_limit(120s)
  tab = open_tab("/#woad.beads.often.fold5-0-c868g068g09cc868")
  tab.click("Pause")
  tab.press_in(surface(), "enter")
  tab.press("enter")
  print = drawing_of(tab)
  tab.reload()
  expect drawing_of(tab) == print
  tab.click("Clear")
  expect count(tab, ".earlier path") == 5
  tab.click(entry(1))
  expect count(tab, ".serpent") == 5 and drawing_of(tab) == print
}

test "an earlier drawing's picture shows a moved pin once, where it ended up" {
  tab = open_tab("/")
  tab.store(:local, "earlier", "woad.beads.often.pin-0-c8c8.move-0-c8c8fkfk.move-9-fkfkiofk")
  tab.reload()
  mark = css(".earlier circle")
  expect tab.count(mark) == 1
  expect tab.attribute(mark, "cx") == "600" and tab.attribute(mark, "cy") == "500"
}

test "two tabs on one drawing take one place in the list between them" {
  set_time_limit(120s)
  first = open_cleared()
  for from in [200, 300, 400] {
    draw(first, square(from, from + 200))
    first.click("Clear")
  }

  draw(first, square(100, 900))
  second = open_tab("/")
  second.click("Pause")
  for i in 0..9 {
    tap(if i % 2 == 0 { second } else { first }, 200 + 50 * i, 500)
  }

  expect listed(first) == [10, 40, 30, 20] and listed(second) == [10, 40, 30, 20]
  expect count(first, ".earlier li:first-child circle") == 4 and count(open_tab("/"), ".pin") == 5
}

test "a drawing that another tab has cleared or replaced comes out of the list when it's added to" {
  set_time_limit(120s)
  tab = open_with(square(100, 300))
  open_tab("/").click(each("Clear", "Nest"))
  expect listed(tab) == [10]
  tap(tab, 900, 900)
  expect listed(tab).is_empty()
}

test "a pin in a linked print lists the drawing, and Undo and Redo take it out and put it back" {
  set_time_limit(120s)
  tab = open_cleared()
  tab.click("Ember")
  draw(tab, square(100, 300))
  own = saved_drawing(tab)
  tab.visit("/#woad.beads.often.draw-0-c8c8ioc8ioio")
  tap(tab, 100, 100)
  taken_over = saved_drawing(tab)
  expect taken_over.starts_with("woad.beads.often.draw-0-c8c8ioc8ioio.pin-") and listed(tab) == [10]

  tab.click("Undo")
  expect saved_drawing(tab) == own and own.starts_with("ember.") and listed(tab).is_empty()
  tab.click("Redo")
  expect saved_drawing(tab) == taken_over and listed(tab) == [10]
}

test "redoing the choice of an earlier drawing brings back its ink, and lists the other in its own" {
  set_time_limit(120s)
  tab = open_cleared()
  tab.click("Ember")
  draw(tab, square(100, 300))
  first = saved_drawing(tab)
  for label in ["Clear", "Woad"] { tab.click(label) }
  draw(tab, square(400, 600))
  for target in [entry(1), "Undo", "Redo"] { tab.click(target) }
  expect tab.attribute("Ember", "aria-pressed") == "true"
  expect saved_drawing(tab) == first and first.starts_with("ember.")
  expect listed(tab) == [40] and tab.is_visible("Earlier drawing 1, in Woad")
}

test "an example is listed only if it has been added to" {
  set_time_limit(120s)
  tab = open_cleared()
  for label in ["Spiral", "Clear"] { tab.click(label) }
  expect listed(tab).is_empty()
  tab.click("Spiral")
  tap(tab, 50, 50)
  tab.click("Clear")
  expect listed(tab).size == 1 and count(tab, ".earlier circle") == 1
}
