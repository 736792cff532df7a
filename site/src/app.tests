import test_tabs { BrowserTab, css, open_blank_tab, open_tab, wait }
import ./helpers { distance_to, polygon }
import ./page_helpers { count, draw, open_cleared, open_with, points_of, square, surface }

with test_tabs

test "the page opens on a serpent that's already shedding, until it's paused" {
  tab = open_tab("/")
  expect tab.count(css(".serpent")) == 1 and tab.count(css(".skin")) == 1
  wait(2s)
  tab.click("Pause")
  shed = tab.count(css(".skin"))
  expect shed == 3
  wait(2s)
  expect tab.count(css(".skin")) == shed
}

test "the page waits to be played for someone who has asked for less motion" {
  tab = open_blank_tab()
  tab.set_reduced_motion(true)
  tab.visit("/")
  wait(2s)
  expect tab.count(css(".skin")) == 1 and tab.is_visible("Play")
}

test "a link waits to be played for someone who has asked for less motion" {
  tab = open_blank_tab()
  tab.set_reduced_motion(true)
  tab.visit("/#woad.beads.often.draw-0-c8c8ioc8ioio")
  wait(2s)
  expect tab.count(css(".skin")) == 1 and tab.is_visible("Play")
}

test "however a print is opened, it moves by itself just if less motion hasn't been asked for" {
  set_time_limit(120s)
  (wants_less, design) = (each(true, false), "woad.beads.often.draw-0-c8c8ioc8ioio")
  tab = open_blank_tab()
  tab.set_reduced_motion(wants_less)
  way = each("the example", "a saved drawing", "a link", "a link in an open tab")
  if way == "a saved drawing" { tab.store(:local, "design", design) }
  if way != "a link" { tab.visit("/") }
  if way.starts_with("a link") { tab.visit("/#{design}") }
  wait(1s)
  expect (tab.count(css(".skin")) == 1) == wants_less
}

test "each dialog opens, and closes by its button or Escape" {
  tab = open_tab("/")
  tab.click("How it works")
  expect tab.has_text(css("dialog"), "curve shortening") and tab.has_text(css("dialog"), "Replay")
  expect tab.has_text(css("dialog"), "Take back") and tab.has_text(css("dialog"), "Symmetry")
  expect tab.has_text(css("dialog"), "Drag a pin to move it")
  tab.click("Close")
  tab.click("Look closer")
  expect tab.count(css("dialog")) == 1 and tab.count(css("dialog use")) == 2
  tab.press("escape")
  expect tab.count(css("dialog")) == 0
}

test "the page fits a phone, a tablet and a laptop" {
  tab = open_tab("/")
  tab.click("Pause")
  for (width, height) in [(320, 640), (390, 800), (820, 1180), (1100, 700), (1280, 800)] {
    tab.resize(width, height)
    sheet = tab.bounding_box(css("#surface"))
    expect not tab.overflows_horizontally(css("html"))
    expect sheet.width.is_near(sheet.height, 1.0) and sheet.y + sheet.height <= F64(height)
  }
}

fn expect_whole_sheet(tab: BrowserTab, width: Int, height: Int) {
  tab.resize(width, height)
  sheet = tab.bounding_box(surface())
  expect sheet.width.is_near(sheet.height, 1.0) and sheet.height <= F64(height)
  expect not tab.overflows_horizontally(css("html"))
  if width >= height + 100 {
    expect sheet.x >= 44.0 and sheet.x + sheet.width <= F64(width - 44)
  }
}

test "on a phone on its side, the whole sheet fits, with room to scroll by, and can be drawn on" {
  set_time_limit(120s)
  (width, height) = each((667, 375), (844, 390), (1280, 450))
  tab = open_cleared()
  expect_whole_sheet(tab, width, height)
  draw(tab, square(200, 800))
  expect count(tab, ".serpent") == 1
  expect polygon(square(200, 800)).all(at => distance_to(points_of(tab, ".skin"), at) < 6.0)
}

// The widths include those on each side of where the layout changes.
test "in any window, the whole sheet fits, and so do the draft's buttons below it" {
  set_time_limit(120s)
  height = each(320, 375, 450, 500, 600, 740)
  tab = open_cleared()
  tab.click("Draft")
  for width in [320, 375, 544, 545, 736, 1087, 1088, 2560, height, height + 100] {
    expect_whole_sheet(tab, width, height)
    expect tab.bounding_box(surface()).height + tab.bounding_box(css(".draft-bar")).height
      <= F64(height)
  }
}

test "on an upright phone and a desktop, the sheet keeps its size" {
  tab = open_cleared()
  for (width, height, size) in [(320, 568, 296.0), (390, 800, 366.0), (1360, 900, 736.0)] {
    tab.resize(width, height)
    expect tab.bounding_box(surface()).width == size
  }
}

test "the README's example is a square that ends up tiny, with 50 skins" {
  set_time_limit(120s)
  tab = open_tab("/#woad.scales.steadily.draw-0-3434s434s4s434s4")
  tab.set_frame_rate(20)
  wait(30s)
  expect tab.texts(css(".phase")) == ["Tightening"]
  wait(10s)
  expect tab.texts(css(".phase")) == ["Tiny"] and tab.texts(css(".count")) == ["50 skins"]
}

test "the page survives being used at random" {
  set_time_limit(120s)
  tab = open_tab("/")
  tab.set_frame_rate(4)
  tab.run_random_steps(60)
}

test "a finished print is cut to the shape that was drawn, and shaded from there to its coil" {
  tab = open_with([(100, 500), (300, 500), (300, 700), (100, 700)])
  tab.click("Fast")
  wait(3s)
  expect points_of(tab, "#shape-1 path") == points_of(tab, ".band:first-child .skin")
  expect tab.attribute(css(".band:first-child .skin"), "fill") == "rgb(18 63 77)"
  expect tab.attribute(css(".band:last-child .skin"), "fill") == "rgb(226 130 58)"

  coil = tab.bounding_box(css(".tiny"))
  sheet = tab.bounding_box(css("#surface"))
  expect ((coil.x + coil.width / 2.0 - sheet.x) / sheet.width).is_near(0.2, 0.01)
  expect ((coil.y + coil.height / 2.0 - sheet.y) / sheet.height).is_near(0.6, 0.01)
}
