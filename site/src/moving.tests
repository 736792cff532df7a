// Moving a pin, on the page.
import test_tabs { BrowserTab, becomes_true, css, open_blank_tab, open_tab, wait }
import ./helpers { polygon }
import ./page_helpers {
  copy_link, count, drafted, draw, drawing_of, lengths_in_cm, open_cleared, points_of, press_each,
  saved_drawing, square, surface, tap, tap_each, trace_through,
}

with test_tabs

const place_taken = "There’s already a pin there, so this one went back."
const pin_gone = "That pin is no longer on the sheet, so nothing moved."

// A cleared, paused sheet with these pins. It's 1,000 pixels across, so every place is exact.
fn open_pinned(pins: [(Int, Int)]) -> BrowserTab {
  tab = open_cleared()
  tab.resize(1700, 1164)
  tap_each(tab, pins)
  tab
}

fn has_pins(tab: BrowserTab, pins: [(Int, Int)]) -> Bool {
  count(tab, ".pin") == pins.size
    and every (x, y) in pins { count(tab, ".pin[transform='translate({x}.0,{y}.0)']") == 1 }
}

test "a dragged pin moves in one step, outlasts a reload, and can still be pulled" {
  set_time_limit(120s)
  tab = open_pinned([(300, 300)])
  draw(tab, [(300, 300), (600, 450)])
  expect has_pins(tab, [(600, 450)])
  tab.click("Undo")
  expect has_pins(tab, [(300, 300)])
  tab.click("Redo")
  expect has_pins(tab, [(600, 450)])
  tab.reload()
  expect has_pins(tab, [(600, 450)])
  tap(tab, 600, 450)
  expect has_pins(tab, [])
}

test "a drag from a pin draws nothing, copies nothing, and stops at the margin" {
  set_time_limit(120s)
  tab = open_pinned([])
  tab.type("Symmetry", "6-fold")
  tap(tab, 300, 300)
  trace_through(tab, [(305, 300), (700, 300), (700, 700)])
  expect has_pins(tab, [(700, 700)]) and count(tab, ".wet-stroke") == 0
  tab.point_at(surface(), 305.0, 700.0)
  tab.pointer_up()
  expect has_pins(tab, [(305, 700)]) and count(tab, ".serpent") == 0
  draw(tab, [(305, 700), (995, 500)])
  expect has_pins(tab, [(980, 500)])
}

test "a pin goes back from another pin, or on Escape, and neither is a step to undo" {
  set_time_limit(120s)
  pins = [(300, 300), (600, 300)]
  tab = open_pinned(pins)
  draw(tab, [(300, 300), (604, 300)])
  expect has_pins(tab, pins) and tab.is_visible(place_taken)
  trace_through(tab, [(300, 300), (300, 600)])
  expect has_pins(tab, [(300, 600), (600, 300)])
  tab.press("escape")
  tab.pointer_up()
  expect has_pins(tab, pins)
  tab.click("Undo")
  expect has_pins(tab, [(300, 300)])
}

test "the keyboard carries a pin, and pulls one that it hasn't carried anywhere" {
  tab = open_cleared()
  tab.press_in(surface(), "space")
  press_each(tab, "enter space right right right right")
  expect has_pins(tab, [(600, 500)]) and count(tab, ".wet-stroke") == 0
  expect tab.is_visible("Arrows carry the pin, and Space or Enter sets it down.")
  tab.press(each("space", "enter"))
  expect has_pins(tab, [(600, 500)])
  expect tab.stored(:local, "design")?.ends_with(".pin-0-fkfk.move-0-fkfkiofk") == true
  press_each(tab, "space space")
  expect has_pins(tab, [])
}

test "a serpent is held by a pin where it was moved to, and a replay, a reload and a link agree" {
  set_time_limit(120s)
  tab = open_pinned([])
  tab.set_frame_rate(4)
  draw(tab, square(100, 900))
  tap_each(tab, [(300, 500), (600, 500)])
  draw(tab, [(600, 500), (700, 500)])
  tab.click("Play")
  print = finished_print(tab)
  expect lengths_in_cm(tab, ".length")[0].is_near(87.0, 1.0)
    and has_pins(tab, [(300, 500), (700, 500)])

  link = copy_link(tab)
  tab.click("Replay")
  expect finished_print(tab) == print
  tab.reload()
  expect finished_print(tab) == print
  expect finished_print(open_tab(link, browser: "friend")) == print
}

// The skins and the body of a lone serpent that's moving now, once it's held.
fn finished_print(tab: BrowserTab) -> List<Text> {
  expect tab.texts(css(".phase")) == ["Tightening"]
  tab.click("Fast")
  expect becomes_true(5m, () => tab.texts(css(".phase")) == ["Held tight"])
  drawing_of(tab) + [tab.attribute(css(".trunk"), "d") else panic("no body")]
}

test "a pin moves on a sheet that has all 60, and the rest stay" {
  set_time_limit(120s)
  pins = List.filled_by(60, i => (100 + 50 * (i % 10), 100 + 50 * (i / 10)))
  tab = open_pinned(pins)
  draw(tab, [(550, 350), (800, 800)])
  expect has_pins(tab, pins[..59] + [(800, 800)])
}

test "a stroke that passes over a pin leaves it alone" {
  tab = open_pinned([(500, 200)])
  draw(tab, [(200, 200), (500, 200), (800, 200), (800, 800), (200, 800)])
  expect count(tab, ".serpent") == 1 and has_pins(tab, [(500, 200)])
}

test "with Draft on, a drag from a pin adds a piece" {
  tab = open_pinned([(300, 300)])
  tab.click("Draft")
  trace_through(tab, [(300, 300), (600, 450)])
  expect has_pins(tab, [(300, 300)]) and count(tab, ".in-hand") == 1
  tab.pointer_up()
  expect has_pins(tab, [(300, 300)]) and drafted(tab) == polygon([(300, 300), (600, 450)])
  tab.click("Take back")
  expect drafted(tab).is_empty()
}

test "the serpents wait for a carried pin, and the opening example neither fades nor goes" {
  set_time_limit(120s)
  tab = open_tab("/")
  tab.set_frame_rate(20)
  tap(tab, 500, 500)
  trace_through(tab, [(500, 500), (550, 550)])
  body = points_of(tab, ".trunk")
  wait(1s)
  expect points_of(tab, ".trunk") == body and count(tab, ".making-way") == 0
  tab.pointer_up()
  wait(1s)
  expect points_of(tab, ".trunk") != body and count(tab, ".pin") == 1
  expect tab.stored(:local, "design") is none
  trace_through(tab, square(100, 300))
  expect count(tab, ".making-way") == 1
}

test "a pin that's brought home, or dropped in any way, is back in its place with no step to undo" {
  set_time_limit(120s)
  tab = open_pinned([(500, 500)])
  way = each("home", "tab", "window", "touch")
  if way == "touch" {
    tab.finger_down(surface(), 500.0, 500.0)
    tab.finger_move(surface(), 525.0, 500.0)
  } else if way == "window" {
    trace_through(tab, [(500, 500), (525, 500)])
  } else {
    press_each(tab, "space space right")
  }

  expect has_pins(tab, [(525, 500)])
  match way {
    "home" => press_each(tab, "left space")
    "tab" => tab.press("tab")
    "touch" => tab.cancel_touch()
    else => {
      tab.hide()
      tab.show()
      tab.pointer_up()
    }
  }

  expect has_pins(tab, [(500, 500)]) and not tab.is_visible(place_taken)
  tab.click("Undo")
  expect has_pins(tab, [])
}

test "a pin that Undo takes out of the hand isn't put in again, and no other moves instead" {
  set_time_limit(120s)
  tab = open_pinned([(280, 300), (300, 300)])
  trace_through(tab, [(292, 300), (600, 450)])
  tab.press("ctrl+z")
  expect has_pins(tab, [(280, 300)])
  tab.pointer_up()
  expect has_pins(tab, [(280, 300)])
  expect tab.is_visible(pin_gone)
  tab.click("Redo")
  expect has_pins(tab, [(280, 300), (300, 300)])
}

test "a pin that's undone before it has been carried anywhere isn't put in again" {
  tab = open_cleared()
  tab.press_in(surface(), "space")
  press_each(tab, "enter space right right right right space")
  press_each(tab, "space ctrl+z space")
  expect has_pins(tab, [(500, 500)]) and tab.is_visible(pin_gone)
  tab.click("Redo")
  expect has_pins(tab, [(600, 500)])
}

test "a press on a pin that's then undone doesn't pull its neighbor instead" {
  set_time_limit(120s)
  tab = open_pinned([(280, 300), (300, 300)])
  trace_through(tab, [(292, 300)])
  tab.press("ctrl+z")
  tab.pointer_up()
  expect has_pins(tab, [(280, 300)]) and tab.is_visible(pin_gone)
}

test "a pin that Replay takes out of the hand isn't recorded again" {
  set_time_limit(120s)
  tab = open_pinned([])
  draw(tab, square(100, 900))
  tab.click("Play")
  wait(1s)
  tab.click("Pause")
  tab.press_in(surface(), "space")
  tab.press("enter")
  saved = saved_drawing(tab)
  expect saved.ends_with("-fkfk") and not saved.contains("pin-0-")
  press_each(tab, "space r space")
  expect tab.stored(:local, "design") == saved and tab.is_visible(pin_gone)
}

fn all_saved(tab: BrowserTab) -> List<Text?> {
  ["design", "earlier", "draft"].map(key => tab.stored(:local, key))
}

test "however a pin leaves the hand, and wherever it has been, letting go changes nothing" {
  set_time_limit(120s)
  tab = open_blank_tab()
  tab.store(:local, "draft", "3434.6834.6868")
  tab.visit("/")
  for label in ["Pause", "Hatch", "Draft", "Play"] { tab.click(label) }
  wait(200ms)
  tab.click("Pause")
  tab.press_in(surface(), "space")
  tab.press("enter")

  // The second Undo brings the draft back, and so turns Draft on.
  way = each("Undo", "Undo twice", "Redo", "Replay", "a link")
  if way == "Redo" { press_each(tab, "enter ctrl+z") }
  tab.press("space")
  press_each(tab, each("", "right", "right left"))
  match way {
    "Undo" => tab.press("ctrl+z")
    "Undo twice" => press_each(tab, "ctrl+z ctrl+z")
    "Redo" => tab.press("ctrl+shift+z")
    "Replay" => press_each(tab, "r p")
    else => tab.visit("/#woad.beads.often.pin-0-c8c8")
  }

  (saved, pins, could_redo) = (all_saved(tab), count(tab, ".pin"), tab.is_enabled("Redo"))
  expect drafted(tab).is_empty() == (way != "Undo twice")
  tab.press_in(surface(), "space")
  expect all_saved(tab) == saved and count(tab, ".pin") == pins and tab.is_visible(pin_gone)
  expect tab.is_enabled("Redo") == could_redo
}

test "the move that would be a link's 5,001st is refused, and the pin goes back" {
  set_time_limit(120s)
  tab = open_pinned([])
  tab.store(
    :local,
    "design",
    "woad.beads.often" + ".pin-0-c8c8.pull-0-c8c8".repeat(2499) + ".pin-0-fkfk",
  )
  tab.reload()
  draw(tab, [(500, 500), (600, 500)])
  draw(tab, [(600, 500), (700, 500)])
  expect has_pins(tab, [(600, 500)]) and tab.has_text(css("body"), "too large to keep")
}

fn shows_hand_at(tab: BrowserTab, x: Int, y: Int) -> Bool {
  tab.point_at(surface(), F64(x), F64(y))
  count(tab, "#surface.could-grip") == 1
}

test "the mouse shows a hand just where a drag would move a pin" {
  set_time_limit(120s)
  tab = open_pinned([(300, 300)])
  expect shows_hand_at(tab, 313, 300) and not shows_hand_at(tab, 315, 300)

  // A stroke that began just out of reach passes over it.
  tab.pointer_down()
  expect not shows_hand_at(tab, 300, 300) and count(tab, ".gripping") == 0
  tab.press("escape")
  tab.pointer_up()

  trace_through(tab, [(313, 300), (600, 450)])
  expect count(tab, "#surface.gripping") == 1
  tab.pointer_up()
  expect count(tab, ".gripping") == 0 and count(tab, ".could-grip") == 1

  // The pin goes from under a mouse that's still.
  tab.press("ctrl+z")
  expect count(tab, ".could-grip") == 0 and shows_hand_at(tab, 300, 300)
  tab.click("Draft")
  expect not shows_hand_at(tab, 300, 300)
}
