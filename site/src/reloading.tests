// Reloading the page while it has a draft.
import random
import test_tabs { BrowserTab, becomes_true, css, open_tab, wait }
import ./page_helpers {
  count, drafted, draw, lengths_in_cm, open_cleared, passes_through, points_of, saved_drawing,
  square, tap, tap_each,
}

with test_tabs

test "a draft over a finished print hatches whole after a reload, just as it would have" {
  set_time_limit(120s)
  tab = open_cleared()
  draw(tab, square(100, 600))
  for label in ["Fast", "Play"] { tab.click(label) }
  expect becomes_true(60s, () => count(tab, ".tiny") == 1)
  for label in ["Pause", "Draft"] { tab.click(label) }
  tap_each(tab, square(400, 900))
  tab.click("Hatch")
  without_reload = tab.stored(:local, "design")
  tab.click("Undo")

  tab.reload()
  expect becomes_true(10s, () => count(tab, ".tiny") == 1)
  expect tab.texts(css(".count")) == ["32 skins"]
  for label in ["Pause", "Hatch"] { tab.click(label) }
  expect count(tab, ".serpent") == 2 and lengths_in_cm(tab, ".length")[1].is_near(199.0, 1.0)
  expect tab.stored(:local, "design") == without_reload
}

test "a serpent comes back to where it was waiting, but with no draft it plays from the start" {
  set_time_limit(120s)
  tab = open_cleared()
  draw(tab, square(100, 900))
  for label in ["Fast", "Play"] { tab.click(label) }
  expect becomes_true(60s, () => lengths_in_cm(tab, ".length")[0] < 202.0)
  for label in ["Pause", "Draft"] { tab.click(label) }
  tap_each(tab, square(400, 600))
  (body, skins) = (points_of(tab, ".trunk"), count(tab, ".skin"))

  tab.reload()
  for _ in 0..2 {
    wait(5s)
    expect count(tab, ".skin") == skins and points_of(tab, ".trunk") == body
  }

  tab.click("Discard")
  tab.reload()
  expect count(tab, ".skin") == 1
  wait(1s)
  expect count(tab, ".skin") == 2
}

const link = "/#woad.beads.often.draw-0-c8c8ioc8ioio.pin-20-hkfk"

// Takes each step that the page allows, and leaves it paused. A step is a control's label, or else
// one of the words here.
fn take_steps(tab: BrowserTab, steps: [Text]) {
  for step in steps {
    match step {
      "time" => {
        tab.click("Play")
        wait(500ms)
      }
      "link" => tab.visit(link)
      "earlier" => if count(tab, ".earlier li") > 0 {
        tab.click(css(".earlier li:first-child button"))
      }
      "corners" => {
        if not tab.is_checked("Draft") { tab.click("Draft") }
        tap_each(tab, square(450, 800))
      }
      "stroke" | "pin" => {
        if tab.is_checked("Draft") and tab.is_enabled("Draft") { tab.click("Draft") }
        if step == "pin" { tap(tab, 400, 400) } else { draw(tab, square(300, 600)) }
      }
      else => if tab.is_enabled(step) { tab.click(step) }
    }

    if tab.is_visible("Pause") { tab.click("Pause") }
  }
}

fn open_after(steps: [Text], browser: Str = "tab") -> BrowserTab {
  tab = open_tab("/", browser: browser)
  tab.set_frame_rate(10)
  tab.click("Pause")
  take_steps(tab, steps)
  tab
}

// All that's on the sheet, as a download has it.
fn download_of(tab: BrowserTab) -> Text {
  if tab.is_disabled("Download as SVG") { return "blank" }
  tab.click("Download as SVG")
  tab.downloads().last()?.text() else panic("no download")
}

// Two people take the same steps, and then just one reloads.
fn expect_reload_changes_nothing(steps: [Text]) {
  var outcomes = List<List<Text?>>()
  for browser in ["stays", "reloads"] {
    tab = open_after(steps, browser: browser)
    if tab.is_disabled("Discard") { take_steps(tab, ["corners"]) }
    if browser == "reloads" {
      sheet = download_of(tab)
      tab.reload()
      wait(1s)
      expect download_of(tab) == sheet
      tab.click("Pause")
    }

    tab.click("Hatch")
    outcomes.push([tab.stored(:local, "design"), tab.stored(:local, "earlier"), tab.address()])
    tab.close()
  }

  expect outcomes[0] == outcomes[1]
}

test "however the sheet came to be waiting, a reload changes neither it nor what Hatch makes" {
  set_time_limit(120s)
  steps = each(
    "stroke time pin time Replay time",
    "stroke time corners Replay",
    "stroke time corners Seldom Undo",
    "stroke time corners Clear",
    "stroke time corners Discard time Undo",
    "stroke time corners Hatch time Undo",
    "stroke time Clear earlier time",
    "stroke link time",
    "stroke link Seldom Ember time",
    "stroke link Clear",
    "stroke link time Undo Redo",
    "stroke time corners link",
    "time pin time",
  )
  expect_reload_changes_nothing(steps.split(' ').list().map(step => Text(step)))
}

const all_steps: List<Text> = [
  "time", "time", "time", "link", "earlier", "corners", "stroke", "pin", "Hatch", "Discard", "Undo",
  "Redo", "Replay", "Clear", "Seldom", "Ember",
]

test "after random steps, a reload changes neither the sheet nor what Hatch makes" {
  set_time_limit(120s)
  var rng = random.new(each(0..8)), steps: List<Text> = ["stroke", "time"]
  for _ in 0..10 { steps.push(copy all_steps[rng.below(all_steps.size)]) }
  expect_reload_changes_nothing(steps)
}

const going_back = "Going back to where your draft was waiting…"

// A tab that has just reloaded, and has a long way to go. Playing that far first would be slow, so
// its bookmark is moved on, to when the first of two serpents is tiny.
fn open_returning() -> BrowserTab {
  tab = open_after([])
  tab.store(:local, "draft", "6868.p068.p0p0.68p0")
  tab.store(:local, "design", "woad.beads.often.draw-0-0k0kuk0kukuk0kuk.draw-4900-3434s434s4s434s4")
  tab.reload()
  bookmark = tab.stored(:session, "bookmark") else panic("there should be a bookmark")
  tab.store(:session, "bookmark", bookmark.replace(" own 0 ", " own 6000 "))
  tab.reload()
  expect tab.has_text(css(".hint"), going_back) and tab.is_disabled("Hatch")
  tab
}

test "on its way back, the page says so and still answers, and Hatch waits" {
  set_time_limit(120s)
  tab = open_returning()
  for label in ["Discard", "Undo", "Clear", "Undo"] { tab.click(label) }
  tap(tab, 400, 600)
  expect drafted(tab).size == 5 and tab.is_disabled("Hatch")

  // Another reload goes all the way, however far this one has got.
  expect tab.has_text(css(".hint"), going_back) and count(tab, ".skin") == 1
  tab.reload()
  expect becomes_true(20s, () => tab.is_enabled("Hatch"))
  expect tab.texts(css(".phase")) == ["Tiny", "Tightening"]
    and not tab.has_text(css(".hint"), going_back)
}

test "starting the print again, or replacing it, ends the way back" {
  set_time_limit(120s)
  tab = open_returning()
  tab.click(each("Replay", "Seldom", "Snare"))
  wait(10s)
  expect tab.is_enabled("Hatch") and count(tab, ".skin") == 1
}

test "a draft waits at the start if it's an older page's, or another tab has changed its drawing" {
  set_time_limit(120s)
  tab = open_after(["stroke", "time", "corners"])
  saved = saved_drawing(tab)
  (key, text) = each(
    ("draft", Text("6868.p068.p0p0")),
    ("design", saved + ".pin-3-c8c8"),
    ("design", saved.replace("steadily", "often")),
  )
  tab.store(:local, key, text)
  tab.reload()
  wait(1s)
  expect points_of(tab, ".trunk")[0] == points_of(tab, ".skin")[0] and tab.is_enabled("Hatch")
}

test "a draft on the opening example waits on the drawing that another tab has made since" {
  set_time_limit(120s)
  (first, second) = (open_tab("/"), open_tab("/"))
  first.click("Draft")
  corners = [(200, 200), (800, 200), (500, 800)]
  tap_each(first, corners)
  draw(second, square(400, 600))
  shape = points_of(second, ".skin")
  first.reload()
  wait(1s)
  expect count(first, ".skin") == 1 and points_of(first, ".skin") == shape
  expect passes_through(drafted(first), corners) and first.is_enabled("Hatch")
}

test "a new tab waits at the same moment, and nothing that it shows moves the first tab's" {
  set_time_limit(120s)
  first = open_after(["stroke", "time", "corners"])
  sheet = download_of(first)
  second = open_tab("/")
  wait(1s)
  expect download_of(second) == sheet
  second.type("Symmetry", "Mirror")
  take_steps(second, ["Replay", "Ember", "link"])
  first.reload()
  wait(1s)
  expect download_of(first) == sheet and first.value("Symmetry") == "off"
}

test "a draft that replaces another tab's brings its own moment" {
  set_time_limit(120s)
  first = open_after(["stroke", "time"])
  second = open_after(["time", "time"])
  take_steps(first, ["corners"])
  take_steps(second, ["corners", "Take back"])
  take_steps(first, ["Replay"])
  first.reload()
  wait(1s)
  expect drafted(first).size == 3 and download_of(first) == download_of(second)
}

test "a linked print comes back whatever is saved meanwhile, and an empty draft leaves no bookmark" {
  set_time_limit(120s)
  tab = open_after(["link", "time", "corners"])
  sheet = download_of(tab)
  tab.store(:local, "design", "ember.teeth.steadily.pin-0-c8c8")
  tab.reload()
  wait(1s)
  expect download_of(tab) == sheet and tab.stored(:session, "bookmark") is not none
  tab.click("Hatch")
  expect count(tab, ".earlier circle") == 1
  expect tab.stored(:session, "bookmark") is none and tab.stored(:local, "bookmark") is none
}
