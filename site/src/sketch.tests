import test_tabs { css }
import ./helpers { closed_box, distance_to, has_areas, polygon }
import ./page_helpers {
  count, draw, drawing_of, first_skin, first_skins, open_cleared, passes_through, points_of,
  trace_through,
}

with test_tabs

test "with Mirror, a drag shows both halves and hatches a diamond, and a tap is one pin" {
  set_time_limit(120s)
  tab = open_cleared()
  tab.type("Symmetry", "Mirror")
  trace_through(tab, [(500, 200), (800, 500), (500, 800)])
  expect passes_through(points_of(tab, ".line:last-of-type"), [(500, 200), (200, 500), (500, 800)])
  tab.pointer_up()
  expect has_areas(first_skins(tab), [1800.0])

  trace_through(tab, [(400, 500)])
  expect count(tab, ".line") == 1
  tab.pointer_up()
  expect count(tab, ".pin") == 1
}

test "the joins that are shown are part of the outline that hatches" {
  set_time_limit(120s)
  tab = open_cleared()
  tab.type("Symmetry", "5-fold")
  trace_through(tab, [(500, 100), (450, 200), (400, 350)])
  expect count(tab, ".line") == 5 and count(tab, ".closing") == 5
  joins = List.filled_by(5, i => points_of(tab, ".closing:nth-child({i + 1})"))
  expect passes_through(joins[0], [(400, 350), (120, 376)])
  tab.pointer_up()
  skin = first_skin(tab, 1)
  expect joins.all(ends => distance_to(skin, ends[0].mix(ends[1], 0.5)) < 2.0)
}

test "each choice has its guides, outlasts a reload, and leaves what has hatched alone" {
  set_time_limit(120s)
  tab = open_cleared()
  expect tab.value("Symmetry") == "off" and count(tab, ".axis, .spokes, .rim") == 0
  draw(tab, closed_box(300, 400, 420, 500))
  print = drawing_of(tab)
  tab.type("Symmetry", "Mirror")
  expect points_of(tab, ".axis path:last-child") == polygon([(500, 0), (500, 1000)])
  expect count(tab, ".spokes, .rim") == 0 and drawing_of(tab) == print
  tab.type("Symmetry", "7-fold")
  tab.reload()
  expect tab.value("Symmetry") == "fold7" and drawing_of(tab) == print
  spokes = tab.attribute(css(".spokes path:last-child"), "d") else ""
  expect spokes.starts_with("M500.0,500.0 500.0,20.0") and spokes.split('M').list().size == 1 + 7
  expect count(tab, ".rim") == 1 and count(tab, ".axis") == 0
}
