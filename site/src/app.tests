import test_tabs { css, open_blank_tab, open_tab, wait }
import ./page_helpers { open_with, points_of }

with test_tabs

test "the page opens on a serpent that's already shedding, until it's paused" {
  tab = open_tab("/")
  expect tab.count(css(".serpent")) == 1 and tab.count(css(".skin")) == 1
  wait(2s)
  tab.click("Pause")
  shed = tab.count(css(".skin"))
  expect shed == 3
  wait(2s)
  expect tab.count(css(".skin")) == shed
}

test "it waits to be played for someone who has asked for less motion" {
  tab = open_blank_tab()
  tab.set_reduced_motion(true)
  tab.visit("/")
  wait(2s)
  expect tab.count(css(".skin")) == 1 and tab.is_visible("Play")
}

test "a link waits to be played for them too" {
  tab = open_blank_tab()
  tab.set_reduced_motion(true)
  tab.visit("/#woad.beads.often.draw-0-c8c8ioc8ioio")
  wait(2s)
  expect tab.count(css(".skin")) == 1 and tab.is_visible("Play")
}

test "however they come to a print, it moves by itself just if they haven't asked for less motion" {
  set_time_limit(120s)
  (wants_less, design) = (each(true, false), "woad.beads.often.draw-0-c8c8ioc8ioio")
  tab = open_blank_tab()
  tab.set_reduced_motion(wants_less)
  way = each("the example", "a saved drawing", "a link", "a link in an open tab")
  if way == "a saved drawing" { tab.store(:local, "design", design) }
  if way != "a link" { tab.visit("/") }
  if way.starts_with("a link") { tab.visit("/#{design}") }
  wait(1s)
  expect (tab.count(css(".skin")) == 1) == wants_less
}

test "each dialog opens, and closes by its button or Escape" {
  tab = open_tab("/")
  tab.click("How it works")
  expect tab.has_text(css("dialog"), "curve shortening") and tab.has_text(css("dialog"), "Replay")
  expect tab.has_text(css("dialog"), "Take back") and tab.has_text(css("dialog"), "Symmetry")
  expect tab.has_text(css("dialog"), "Drag a pin to move it")
  tab.click("Close")
  tab.click("Look closer")
  expect tab.count(css("dialog")) == 1 and tab.count(css("dialog use")) == 2
  tab.press("escape")
  expect tab.count(css("dialog")) == 0
}

test "it fits a phone, a tablet and a laptop" {
  tab = open_tab("/")
  tab.click("Pause")
  for (width, height) in [(320, 640), (390, 800), (820, 1180), (1100, 700), (1280, 800)] {
    tab.resize(width, height)
    sheet = tab.bounding_box(css("#surface"))
    expect not tab.overflows_horizontally(css("html"))
    expect sheet.width.is_near(sheet.height, 1.0) and sheet.y + sheet.height <= F64(height)
  }
}

test "it survives being used at random" {
  set_time_limit(120s)
  tab = open_tab("/")
  tab.set_frame_rate(4)
  tab.run_random_steps(60)
}

test "a finished print is cut to the shape that was drawn, and shaded from there to its coil" {
  tab = open_with([(100, 500), (300, 500), (300, 700), (100, 700)])
  tab.click("Fast")
  wait(3s)
  expect points_of(tab, "#shape-1 path") == points_of(tab, ".band:first-child .skin")
  expect tab.attribute(css(".band:first-child .skin"), "fill") == "rgb(18 63 77)"
  expect tab.attribute(css(".band:last-child .skin"), "fill") == "rgb(226 130 58)"

  coil = tab.bounding_box(css(".tiny"))
  sheet = tab.bounding_box(css("#surface"))
  expect ((coil.x + coil.width / 2.0 - sheet.x) / sheet.width).is_near(0.2, 0.01)
  expect ((coil.y + coil.height / 2.0 - sheet.y) / sheet.height).is_near(0.6, 0.01)
}
