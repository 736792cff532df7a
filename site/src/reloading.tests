// Reloading the page while it has a draft.
import test_tabs { BrowserTab, becomes_true, css, wait }
import ./page_helpers { count, draw, open_cleared, points_of, square, tap_each }

with test_tabs

fn centimeters(tab: BrowserTab, serpent: Int) -> F64 {
  tab.texts(css(".length"))[serpent - 1].replace(" cm", "").to_float() else panic("no length")
}

test "a draft over a finished print hatches whole after a reload, just as it would have" {
  set_time_limit(120s)
  tab = open_cleared()
  draw(tab, square(100, 600))
  for label in ["Fast", "Play"] { tab.click(label) }
  expect becomes_true(60s, () => count(tab, ".tiny") == 1)
  for label in ["Pause", "Draft"] { tab.click(label) }
  tap_each(tab, square(400, 900))
  tab.click("Hatch")
  without_reload = tab.stored(:local, "design")
  tab.click("Undo")

  tab.reload()
  expect becomes_true(10s, () => count(tab, ".tiny") == 1)
  expect tab.texts(css(".count")) == ["32 skins"]
  for label in ["Pause", "Hatch"] { tab.click(label) }
  expect count(tab, ".serpent") == 2 and centimeters(tab, 2).is_near(199.0, 1.0)
  expect tab.stored(:local, "design") == without_reload
}

test "a serpent comes back to where it was waiting, but with no draft it plays from the start" {
  set_time_limit(120s)
  tab = open_cleared()
  draw(tab, square(100, 900))
  for label in ["Fast", "Play"] { tab.click(label) }
  expect becomes_true(60s, () => centimeters(tab, 1) < 202.0)
  for label in ["Pause", "Draft"] { tab.click(label) }
  tap_each(tab, square(400, 600))
  (body, skins) = (points_of(tab, ".trunk"), count(tab, ".skin"))

  tab.reload()
  for _ in 0..2 {
    wait(5s)
    expect count(tab, ".skin") == skins and points_of(tab, ".trunk") == body
  }

  tab.click("Discard")
  tab.reload()
  expect count(tab, ".skin") == 1
  wait(1s)
  expect count(tab, ".skin") == 2
}
