import test_tabs { css, open_tab, wait }
import ./helpers { closed_box, distance_to, has_areas, polygon }
import ./page_helpers {
  copy_link, count, drafted, draw, drawing_of, first_shade, first_skin, first_skins, open_drafting,
  open_with, passes_through, points_of, press_each, square, surface, tap, tap_each, trace_through,
}

with test_tabs

test "corners and pieces hatch as one stroke, and each is a step to undo" {
  set_time_limit(120s)
  tab = open_drafting()
  tap_each(tab, [(200, 200), (800, 200)])
  draw(tab, [(800, 500), (800, 800)])
  tap(tab, 500, 950)
  tab.click("Take back")
  tap(tab, 200, 800)
  line: List<(Int, Int)> = [(200, 200), (800, 200), (800, 500), (800, 800), (200, 800)]
  expect count(tab, ".serpent, .pin") == 0 and passes_through(drafted(tab), line)
  expect count(tab, ".corners circle") == 3

  tab.click("Hatch")
  expect has_areas(first_skins(tab), [3600.0])
    and drafted(tab).is_empty()
    and tab.is_checked("Draft")
  tab.click("Undo")
  expect count(tab, ".serpent") == 0 and passes_through(drafted(tab), line)
  tab.click("Take back")
  expect passes_through(drafted(tab), line[..4])
  tab.click("Discard")
  for size in [4, 5, 4, 5, 4, 2, 1, 0] {
    tab.click("Undo")
    expect drafted(tab).size == size
  }

  for _ in 0..2 { tab.click("Redo") }
  expect passes_through(drafted(tab), line[..2])
}

test "the serpents wait for a draft, which touches no pin and never winds them back" {
  set_time_limit(120s)
  tab = open_with(square(300, 700))
  tap(tab, 500, 500)
  tab.click("Draft")
  (saved, start) = (tab.stored(:local, "design"), points_of(tab, ".trunk"))
  tap(tab, 500, 500)
  wait(1s)
  expect points_of(tab, ".trunk") == start and count(tab, ".pin") == 1
  expect tab.is_visible("The serpents wait until you hatch or discard the draft.")
  expect tab.is_checked("Draft") and tab.is_disabled("Draft")

  tab.click("Discard")
  tab.click("Draft")
  wait(1s)
  later = points_of(tab, ".trunk")
  expect later != start and not tab.is_checked("Draft")
  for label in ["Undo", "Undo", "Redo"] {
    tab.click(label)
    expect points_of(tab, ".trunk") == later and tab.is_checked("Draft")
  }

  expect drafted(tab).size == 1 and tab.stored(:local, "design") == saved
}

test "the piece in hand is shown joined on, and Escape drops only that" {
  tab = open_drafting()
  tap_each(tab, [(200, 200), (800, 200)])
  trace_through(tab, [(800, 500), (600, 800)])
  expect passes_through(points_of(tab, ".in-hand .line"), [(800, 200), (800, 500), (600, 800)])
  expect passes_through(points_of(tab, ".closing"), [(600, 800), (200, 200)])
  tab.press("escape")
  tab.pointer_up()
  tab.press("escape")
  expect count(tab, ".in-hand") == 0 and passes_through(drafted(tab), [(200, 200), (800, 200)])
}

test "a draft can be made and hatched by keyboard, and only then replaces the opening example" {
  tab = open_tab("/")
  tab.press_in("Draft", "space")
  tab.press_in(surface(), "left")
  keys = "enter right right right right space down down down down space left left left left enter"
  press_each(tab, keys)
  piece = List.filled_by(5, i => (575, 500 + 25 * i))
  expect drafted(tab) == polygon([(475, 500)] + piece + [(475, 600)])
  expect tab.is_visible("The serpents wait. Space draws a piece, and Enter a corner.")
  expect count(tab, ".serpent") == 1 and count(tab, ".pin") == 0 and count(tab, ".making-way") == 1
  tab.press_in("Hatch", "enter")
  expect has_areas(first_skins(tab), [100.0])
    and tab.is_focused(surface())
    and count(tab, ".making-way") == 0
}

test "a draft that hatches nothing is explained, stays, and isn't a step to undo" {
  tab = open_drafting()
  tap_each(tab, closed_box(490, 490, 510, 510))
  tab.click("Hatch")
  expect tab.is_visible("That loop was too small or thin to hatch. Try a rounder one.")
  expect drafted(tab).size == 5
  tab.click("Undo")
  expect drafted(tab).size == 4
}

const triangle: List<(Int, Int)> = [(200, 200), (800, 225), (500, 750)]
const link = "/#woad.beads.often.draw-0-c8c8ioc8ioio"

test "a draft outlasts whatever replaces the sheet, and undoing that" {
  set_time_limit(120s)
  tab = open_with(square(700, 900))
  tab.click("Draft")
  tap_each(tab, triangle)
  for step in ["reload", "Nest", "Clear", "link", "Earlier drawing 1, in Verdigris", "Seldom"] {
    match step {
      "reload" => tab.reload()
      "link" => tab.visit(link)
      else => tab.click(step)
    }

    wait(500ms)
    expect passes_through(drafted(tab), triangle) and tab.is_checked("Draft")
    expect count(tab, ".skin") == count(tab, ".serpent")
  }

  for _ in 0..5 { tab.click("Undo") }
  expect passes_through(drafted(tab), triangle) and tab.is_disabled("Undo")
  for label in ["Discard", "Undo"] { tab.click(label) }
  tab.reload()
  expect passes_through(drafted(tab), triangle)
  tab.click("Hatch")
  tab.reload()
  expect drafted(tab).is_empty() and count(tab, ".serpent") == 2
}

test "a draft on a linked print is in no link or download, and leaves the saved drawing alone" {
  set_time_limit(120s)
  tab = open_with(square(100, 300))
  saved = tab.stored(:local, "design")
  tab.visit(link)
  for label in ["Pause", "Download as SVG", "Draft"] { tab.click(label) }
  tab.type("Symmetry", "3-fold")
  tap_each(tab, triangle)
  for label in ["Copy a link", "Download as SVG"] { tab.click(label) }
  expect (tab.copied() else "").ends_with(link) and tab.address() == link
  expect tab.downloads()[1] == tab.downloads()[0] and tab.stored(:local, "design") == saved
  expect count(tab, ".earlier li") == 0
  tab.click("Hatch")
  expect count(tab, ".earlier li") == 1 and tab.address() == "/"
}

test "with two tabs, the draft that was changed last is kept" {
  set_time_limit(120s)
  (first, second) = (open_drafting(), open_drafting())
  tap_each(first, square(100, 300))
  first.click("Nest")
  tap_each(second, triangle)
  for label in ["Undo", "Redo", "Ember", "Clear"] { first.click(label) }
  expect drafted(first).size == 4 and passes_through(drafted(open_tab("/")), triangle)
  first.click("Take back")
  second.reload()
  expect passes_through(drafted(second), square(100, 300)[..3])
}

test "a draft that can't be saved stays on the sheet, and the page says so" {
  tab = open_drafting()
  tab.set_storage_full(true)
  tap(tab, 200, 200)
  expect drafted(tab).size == 1
  expect tab.is_visible(
    "This browser couldn’t save that. Hatch your draft and copy a link to keep it."
  )
}

test "a draft that would pass a link's limits is refused, and stays" {
  set_time_limit(120s)
  tab = open_tab("/")
  tab.store(:local, "draft", "6868p068p0p0".repeat(42))
  tab.store(:local, "symmetry", "fold12")
  tab.reload()
  tab.click("Hatch")
  expect tab.has_text(css("body"), "too large to keep") and drafted(tab).size == 126
}

test "Snap puts new corners on its grid, and shows one there while it's in hand" {
  set_time_limit(120s)
  tab = open_drafting()
  expect count(tab, ".snap-grid") == 0
  tab.click("Snap")
  expect count(tab, ".snap-grid") == 1
  tap_each(tab, [(212, 190), (790, 213)])
  trace_through(tab, [(488, 762)])
  expect points_of(tab, ".in-hand .line") == polygon(triangle[1..])
  tab.pointer_up()
  expect drafted(tab) == polygon(triangle)
  tab.reload()
  for label in ["Nest", "Clear", "Discard", "Undo"] { tab.click(label) }
  expect drafted(tab) == polygon(triangle)
}

test "the copies of a draft join by the nearer neighbor" {
  set_time_limit(120s)
  tab = open_drafting()
  tab.type("Symmetry", "4-fold")
  tap_each(tab, [(500, 100), (each(600, 400), 400)])
  tab.click("Hatch")
  expect has_areas(first_skins(tab), [1600.0])
  skin = first_skin(tab, 1)
  tips = polygon([(500, 100), (900, 500), (500, 900), (100, 500)])
  expect tips.all(tip => distance_to(skin, tip) < 8.0)
}

test "a mirrored draft hatches a diamond, or two eyes that are shaded alike, even from a link" {
  set_time_limit(120s)
  tab = open_drafting()
  tab.type("Symmetry", "Mirror")
  tap_each(tab, [(500, 200), (800, 500), (500, 800)])
  tab.click("Hatch")
  expect has_areas(first_skins(tab), [1800.0])
  tab.click("Clear")
  tap_each(tab, closed_box(300, 400, 420, 500))
  tab.click("Hatch")
  expect has_areas(first_skins(tab), [120.0, 120.0]) and first_shade(tab, 1) == first_shade(tab, 2)
  across = points_of(tab, "#shape-2 path").map(at => at.x)
  expect across.min()?.is_near(580.0, 2.5) == true and across.max()?.is_near(700.0, 2.5) == true

  other = open_tab(copy_link(tab), browser: "friend")
  expect drawing_of(other) == drawing_of(tab) and other.value("Symmetry") == "off"
}

test "where mirrored copies overlap, the overlap hatches with its shading reversed" {
  set_time_limit(120s)
  tab = open_drafting()
  tab.type("Symmetry", "Mirror")
  tap_each(tab, [(250, 500), (425, 325), (600, 500), (425, 675), (250, 500)])
  tab.click("Hatch")
  expect has_areas(first_skins(tab), [1025.0, 200.0])
  expect first_shade(tab, 1) == "rgb(18 63 77)" and first_shade(tab, 2) == "rgb(226 130 58)"
}

test "a draft with no room for all its copies stays, and hatches with fewer" {
  set_time_limit(120s)
  tab = open_drafting()
  tab.type("Symmetry", "12-fold")
  for top in [60, 160, 260] {
    tap_each(tab, closed_box(470, top, 530, top + 60))
    tab.click("Hatch")
  }

  tab.type("Symmetry", "6-fold")
  tap_each(tab, closed_box(480, 380, 520, 420))
  tab.click("Hatch")
  expect tab.is_visible(
    "That would make 6 serpents, and the sheet has room for only 4, so none hatched."
  )
  expect count(tab, ".serpent") == 36 and drafted(tab).size == 5
  tab.type("Symmetry", "4-fold")
  tab.click("Hatch")
  expect count(tab, ".serpent") == 40 and drafted(tab).is_empty()
}

test "a corner beyond the rim is shown on it, and the draft keeps the corner itself" {
  tab = open_drafting()
  tab.type("Symmetry", "4-fold")
  tap(tab, 980, 980)
  expect passes_through(drafted(tab), [(839, 839)]) and count(tab, ".corners circle") == 4
  tab.type("Symmetry", "Off")
  expect passes_through(drafted(tab), [(980, 980)]) and count(tab, ".corners circle") == 1
}

test "on a phone, a finger drafts, and the buttons are in view with the sheet" {
  set_time_limit(120s)
  (width, height) = each((320, 640), (390, 660), (800, 390))
  tab = open_tab("/")
  tab.resize(width, height)
  tab.store(:local, "draft", "6868")
  tab.reload()
  for x in [500.0, 800.0] {
    tab.finger_down(surface(), x, 150.0)
    tab.finger_up()
  }

  expect drafted(tab).size == 3 and not tab.overflows_horizontally(css("html"))
  sheet = tab.bounding_box(surface())
  for label in ["Take back", "Discard", "Hatch"] {
    button = tab.bounding_box(label)
    expect 0.0 <= button.y and button.y + button.height <= F64(height)
    expect width > height or (sheet.y >= 0.0 and not button.overlaps(sheet))
  }
}
