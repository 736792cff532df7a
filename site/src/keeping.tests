import test_tabs { BrowserTab, becomes_true, css, open_blank_tab, open_tab, wait }
import ./helpers { closed_box }
import ./page_helpers {
  copy_link, count, draw, open_cleared, open_with, points_of, saved_drawing, square, tap,
}

with test_tabs

const triangle_link = "/#woad.beads.often.draw-0-c8c8ioc8ioio.pin-0-hkfk"

test "a drawing and its ink are still there after a reload" {
  tab = open_with(square(400, 600))
  shape = points_of(tab, ".skin")
  tab.click("Ember")
  tab.reload()
  expect points_of(tab, ".skin") == shape and tab.attribute(css(".paper"), "fill") == "#f7ecdc"

  // It's the person's own now, so the next stroke joins it.
  draw(tab, square(100, 300))
  expect count(tab, ".serpent") == 2
}

test "each choice outlasts a reload, with a drawing or without one" {
  tab = open_tab("/")
  if each(true, false) { tab.click("Knot") }
  for label in ["Graphite", "Hachures", "Seldom"] {
    tab.click(label)
    tab.reload()
    expect tab.attribute(label, "aria-pressed") == "true"
  }
}

test "a reload turns off Draft, Snap and Skins only, and puts the speed back to Normal" {
  tab = open_cleared()
  switches = ["Draft", "Snap", "Skins only"]
  for label in switches { tab.click(label) }
  tab.click("Fast")
  expect switches.all(label => tab.is_checked(label))
  tab.reload()
  expect not switches.any(label => tab.is_checked(label))
  expect tab.attribute("Normal", "aria-pressed") == "true"
}

test "a copied link makes the very same print in another browser" {
  set_time_limit(120s)
  tab = open_with([(350, 350), (650, 400), (500, 500), (600, 650), (350, 600)])
  tab.click("Hachures")
  wait(1s)
  tap(tab, 420, 430)
  tap(tab, 420, 560)
  tab.click("Fast")
  wait(6s)
  link = copy_link(tab)

  other = open_tab(link, browser: "friend")
  other.click("Fast")
  wait(6s)
  expect other.texts(css(".phase")) == ["Held tight"]
  for part in [".trunk", ".band:nth-child(3) .marks", ".band:last-child .skin"] {
    expect other.attribute(css(part), "d") == tab.attribute(css(part), "d")
  }
}

test "opening a link doesn't lose the person's own drawing" {
  tab = open_tab("/")
  tab.click("Nest")
  tab.visit(triangle_link)
  expect count(tab, ".serpent") == 1 and count(tab, ".pin") == 1
  expect tab.attribute("Woad", "aria-pressed") == "true"
  expect count(open_tab("/"), ".serpent") == 3
  tab.click("Undo")
  expect count(tab, ".serpent") == 3
}

test "a change to a linked drawing outlasts a reload" {
  tab = open_tab(triangle_link)
  tap(tab, 100, 100)
  expect tab.address() == "/"
  tab.reload()
  expect count(tab, ".pin") == 2
}

test "choosing an ink in a tab that was left open doesn't erase a drawing from another" {
  set_time_limit(120s)
  idle = open_tab("/")
  tab = open_with(square(400, 600))
  shape = points_of(tab, ".skin")
  idle.click("Ember")
  tab.reload()
  expect points_of(tab, ".skin") == shape
}

test "trying another ink on a linked print doesn't replace the person's own drawing" {
  set_time_limit(120s)
  tab = open_with(square(400, 600))
  shape = points_of(tab, ".skin")
  tab.visit(triangle_link)
  tab.click("Ember")
  expect points_of(open_tab("/"), ".skin") == shape
}

const own_cues = "draw-0-cgcgiocgioiocgio"

fn saved_cues(tab: BrowserTab) -> Text { saved_drawing(tab).split('.').list()[3..].join(".") }

// A tab whose sheet isn't the saved drawing, which another tab has made since it opened.
fn tab_showing(start: Str) -> BrowserTab {
  tab = open_blank_tab()
  if start == "an older drawing" {
    tab.store(:local, "design", "ember.teeth.steadily.pin-0-c8c8")
  }

  tab.visit(if start == "a link" { triangle_link } else { "/" })
  tab.store(:local, "design", "ember.teeth.steadily.{own_cues}")
  tab
}

test "nothing but a change to the strokes and pins can replace the saved drawing" {
  set_time_limit(120s)
  tab = tab_showing(each("the opening example", "an older drawing", "a link"))
  for label in ["Graphite", "Hachures", "Slow", "Pause", "Replay", "Seldom", "Undo", "Redo"] {
    tab.click(label)
    expect saved_cues(tab) == own_cues
  }
}

test "clearing or replacing a print that isn't the person's leaves their drawing alone" {
  set_time_limit(120s)
  (start, change) = each(("the opening example", "Clear"), ("a link", "Clear"), ("a link", "Knot"))
  tab = tab_showing(start)
  for label in [change, "Undo", "Undo", "Redo", "Redo"] {
    if not tab.is_disabled(label) { tab.click(label) }
    expect saved_cues(tab) == own_cues
  }
}

test "a pin in the opening example leaves the saved drawing alone" {
  tab = tab_showing("the opening example")
  tap(tab, 500, 500)
  expect count(tab, ".pin") == 1 and saved_cues(tab) == own_cues
}

test "undoing a change to a linked print saves the person's own drawing again" {
  tab = open_tab("/")
  tab.click("Knot")
  own = saved_cues(tab)
  tab.visit(triangle_link)
  tap(tab, 100, 100)
  expect saved_cues(tab).starts_with("draw-0-c8c8ioc8ioio")
  tab.click("Undo")
  expect saved_cues(tab) == own
}

test "a damaged link is explained, and damaged storage is ignored" {
  tab = open_blank_tab()
  tab.store(:local, "design", "rubbish")
  tab.visit("/#woad.beads.often.draw-0-c8c")
  expect tab.is_visible("That link is damaged, so its drawing couldn’t be opened.")
  expect count(tab, ".serpent") == 1
}

test "the download has every skin, serpent and pin, but not the tracing" {
  tab = open_tab(triangle_link)
  wait(1s)
  tab.type("Trace a skin", "2")
  tab.click("Download as SVG")
  [file] = tab.downloads() else panic("there should be one download")
  svg = file.text()
  expect file.name == "serpent.svg" and svg.starts_with("<svg xmlns=")
  expect svg.split_text("class=\"skin\"").list().size - 1 == count(tab, ".skin")
  expect svg.contains(tab.attribute(css(".trunk"), "d") else "no trunk")
  expect svg.contains("class=\"pin\"") and not svg.contains("tracing")
}

test "with Skins only, the download has the same skins, and no body, coil or pin" {
  set_time_limit(120s)
  tab = open_cleared()
  tab.type("Symmetry", "Mirror")
  draw(tab, [(500, 200), (800, 500), (500, 800)])
  tap(tab, 400, 500)
  for label in ["Fast", "Play"] { tab.click(label) }
  expect becomes_true(60s, () => count(tab, ".tiny") == 1)
  tab.click("Pause")
  draw(tab, closed_box(100, 100, 200, 200))
  expect not tab.is_checked("Skins only")
  for label in ["Download as SVG", "Skins only", "Download as SVG"] { tab.click(label) }

  [whole, bare] = tab.downloads().map(file => file.text()) else panic("there should be two")
  expect whole.starts_with(bare.strip_suffix("</svg>") else panic("it should be a whole file"))
  expect bare.split_text("class=\"skin\"").list().size - 1 == count(tab, ".skin")
  for part in ["class=\"trunk\"", "class=\"serpent tiny\"", "class=\"pin\""] {
    expect whole.contains(part) and not bare.contains(part)
  }
}

test "the page says so when a drawing can't be saved" {
  tab = open_tab("/")
  tab.set_storage_full(true)
  tab.click("Knot")
  expect tab.is_visible("This browser couldn’t save that. Copy a link to keep your drawing.")
}

fn squares(times: Int) -> Text {
  "woad.beads.often" + ".draw-0-6868p068p0p068p0".repeat(times)
}

fn expect_refused(design: Str) {
  tab = tab_showing("an older drawing")
  tab.visit("/#{design}")
  expect tab.is_visible("That link is too large to open.")
  expect count(tab, ".serpent") == 0 and count(tab, ".pin") == 1 and saved_cues(tab) == own_cues
}

test "a link of 100 strokes opens, and one with more is too large" {
  set_time_limit(120s)
  for times in [101, 2000] { expect_refused(squares(times)) }
  expect count(open_tab("/#{squares(100)}"), ".serpent") == 1
}

test "a link with too many pins, points or characters, or too much line, is refused" {
  set_time_limit(120s)
  (start, part, times) = each(
    ("", ".pin-0-c8c8.pull-0-c8c8", 2501),
    (".draw-0-", "c8c8", 100_001),
    (".draw-0-", "6868p068", 834),
    (".pin-", "0", 1_000_000),
  )
  expect_refused("woad.beads.often{start}{part.repeat(times)}")
}

test "a drawing can't outgrow its link, and one that was saved larger still opens" {
  set_time_limit(120s)
  times = each(100, 101)
  tab = open_blank_tab()
  tab.store(:local, "design", squares(times))
  tab.visit("/")
  draw(tab, square(400, 600))
  expect count(tab, ".serpent") == 1 and tab.has_text(css("body"), "too large to keep")
  tab.click("Copy a link")
  expect tab.is_visible("This drawing is too large for a link.") == (times == 101)
}
