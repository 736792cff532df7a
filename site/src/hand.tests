import test_tabs { becomes_true, css, open_tab, wait }
import ./geometry { area, distance }
import ./helpers { closed_box }
import ./page_helpers {
  count, draw, lengths_in_cm, open_cleared, open_with, points_of, press_each, square, surface, tap,
  trace_through,
}

with test_tabs

test "the first stroke replaces the opening example, and becomes a serpent of its own shape" {
  tab = open_with([(200, 100), (600, 100), (600, 400), (200, 400)])
  expect count(tab, ".serpent") == 1 and count(tab, ".wet-stroke") == 0
  skin = points_of(tab, ".skin")
  expect area(skin).is_near(400.0 * 300.0, 1500.0)
  expect skin.all(at => 197.0 < at.x < 603.0 and 97.0 < at.y < 403.0)
  expect points_of(tab, ".trunk").all(at => skin.has(at))

  draw(tab, square(50, 900))
  expect count(tab, ".serpent") == 2
}

test "a stroke that crosses itself is split before it moves, and the page says so" {
  tab = open_with([(200, 300), (800, 700), (800, 300), (200, 700)])
  expect count(tab, ".serpent") == 2 and count(tab, ".skin") == 2
  expect tab.is_visible("Your stroke was split into 2 serpents.")
}

test "a stroke that's too thin is explained, and changes nothing" {
  tab = open_tab("/")
  before = points_of(tab, ".trunk").size
  draw(tab, [(100, 100), (500, 500)])
  expect tab.is_visible("That loop was too small or thin to hatch. Try a rounder one.")
  expect points_of(tab, ".trunk").size == before
}

test "a tap puts in a pin, and another pulls it out" {
  tab = open_with(square(200, 800))
  tap(tab, 400, 600)
  expect tab.attribute(css(".pin"), "transform") == "translate(400.0,600.0)"
  tap(tab, 405, 595)
  expect count(tab, ".pin") == 0
}

test "the serpents wait while a stroke is drawn, and Escape drops it" {
  tab = open_with(square(400, 600))
  trace_through(tab, square(200, 800))
  expect distance(points_of(tab, ".closing")[0], point(200.0, 800.0)) < 2.0
  wait(2s)
  expect count(tab, ".skin") == 1

  tab.press("escape")
  tab.pointer_up()
  wait(2s)
  expect count(tab, ".serpent") == 1 and count(tab, ".skin") > 1 and count(tab, ".pin") == 0
}

test "a second finger is ignored, and a touch that's interrupted draws nothing" {
  tab = open_with(square(100, 300))
  tab.finger_down(surface(), 500.0, 500.0)
  tab.finger_move(surface(), 800.0, 500.0)
  tab.finger_down(surface(), 200.0, 700.0, finger: 2)
  tab.finger_up(finger: 2)
  tab.finger_move(surface(), 800.0, 800.0)
  expect points_of(tab, ".line").all(at => at.x > 490.0)
  tab.cancel_touch()
  expect count(tab, ".serpent") == 1 and count(tab, ".pin") == 0 and count(tab, ".line") == 0
}

test "a right click does nothing" {
  tab = open_with(square(100, 300))
  tab.right_click(surface())
  expect count(tab, ".pin") == 0 and count(tab, ".line") == 0
}

test "the page says when the pins have run out" {
  set_time_limit(120s)
  tab = open_with(square(100, 300))
  tab.click("Pause")
  for i in 0..61 { tap(tab, 100 + 50 * (i % 16), 400 + 50 * (i / 16)) }
  expect count(tab, ".pin") == 60
  expect tab.is_visible("All 60 pins are in. Tap one to pull it out.")
}

test "a loop can be drawn and pinned with the keyboard alone" {
  tab = open_tab("/")
  tab.click("Pause")
  tab.press_in(surface(), "space")
  expect tab.is_visible("Arrows move the pen, Space starts or ends a loop, and Enter pins.")
  tab.press("space")
  for key in ["right", "down", "left"] { press_each(tab, "{key} ".repeat(4)) }
  tab.press("space")
  expect area(points_of(tab, ".skin")).is_near(100.0 * 100.0, 300.0)

  tab.press("shift+right")
  tab.press("up")
  tab.press("enter")
  expect tab.attribute(css(".pin"), "transform") == "translate(505.0,575.0)"
  tab.press("enter")
  expect count(tab, ".pin") == 0
}

test "leaving the sheet drops the keyboard's stroke, and the serpents go on" {
  tab = open_tab("/")
  tab.press_in(surface(), "left")
  tab.press("space")
  tab.press("left")
  expect count(tab, ".line") == 1 and count(tab, ".cursor") == 1
  tab.press("tab")
  wait(1s)
  expect count(tab, ".line") == 0 and count(tab, ".cursor") == 0 and count(tab, ".skin") > 1
}

test "a stroke that's half drawn with the keyboard is still there after a look at another window" {
  tab = open_tab("/")
  tab.click("Pause")
  tab.press_in(surface(), "space")
  tab.press("space")
  for key in ["right", "down"] { press_each(tab, "{key} ".repeat(4)) }
  tab.hide()
  tab.show()
  press_each(tab, "left left left left")
  tab.press("space")
  expect area(points_of(tab, ".skin")).is_near(100.0 * 100.0, 300.0)
}

test "a keyboard's stroke stays as it is through whatever happens while the sheet has the focus" {
  set_time_limit(120s)
  tab = open_tab("/")
  tab.set_frame_rate(4)
  tab.press_in(surface(), "space")
  press_each(tab, "space right down")
  stroke = points_of(tab, ".line")
  for key in ["p", "r", "x", "ctrl+z", "ctrl+shift+z", "p"] {
    tab.press(key)
    tab.hide()
    wait(1m)
    tab.show()
    expect count(tab, ".line") == 1 and points_of(tab, ".line") == stroke
  }
}

test "a drag is dropped on leaving the window, since its end may never be reported" {
  set_time_limit(120s)
  tab = open_with(square(100, 300))
  trace_through(tab, square(400, 600))
  tab.hide()
  tab.show()
  expect count(tab, ".line") == 0
}

test "with room for one more serpent, a plain figure of eight hatches only its larger lobe" {
  set_time_limit(120s)
  tab = open_cleared()
  tab.type("Symmetry", "12-fold")
  for top in [60, 160, 260] { draw(tab, closed_box(470, top, 530, top + 60)) }
  tab.type("Symmetry", "3-fold")
  draw(tab, closed_box(480, 380, 520, 420))
  expect count(tab, ".serpent") == 39
  expect becomes_true(1m, () => not tab.has_text(css("body"), "Your stroke was split"))

  tab.type("Symmetry", "Off")
  draw(tab, [(20, 60), (170, 160), (170, 40), (20, 120)])
  expect count(tab, ".serpent") == 40
  expect lengths_in_cm(tab, ".length")[39].is_near(34.0, 1.0)
  expect tab.is_visible("The sheet is now full, so any more loops were left out.")
}

test "the page says when the sheet is full, and lists all that it kept" {
  set_time_limit(120s)
  tab = open_tab("/")
  tab.click("Pause")

  // Each zigzag, with its way back, makes a row of diamonds.
  for top in [100, 300, 500, 700] {
    there = List.filled_by(13, i => (80 + 70 * i, top + 120 * (i % 2)))
    back = List.filled_by(13, i => (920 - 70 * i, top + 120 * ((i + 1) % 2)))
    draw(tab, there + back)
  }

  expect count(tab, ".serpent") == 40 and tab.texts(css(".name")).last() == "Tiamat IV"
  expect tab.is_visible("The sheet is now full, so any more loops were left out.")
  draw(tab, square(850, 950))
  expect tab.is_visible("A sheet holds 40 serpents. Clear it to draw more.")
}
