// Ways to use the page in a test, and to read its drawings back.
import test_tabs { BrowserTab, css, open_tab }
import ./geometry { Point, distance, point }
import ./helpers { polygon }

pub fn surface() -> Text { css("#surface") }

pub fn square(from: Int, to: Int) -> List<(Int, Int)> {
  [(from, from), (to, from), (to, to), (from, to)]
}

// Draws through the corners, and leaves the button down.
pub fn trace_through(tab: BrowserTab, corners: [(Int, Int)]) {
  for i, (x, y) in corners {
    tab.point_at(surface(), F64(x), F64(y))
    if i == 0 { tab.pointer_down() }
  }
}

pub fn draw(tab: BrowserTab, corners: [(Int, Int)]) {
  trace_through(tab, corners)
  tab.pointer_up()
}

pub fn tap(tab: BrowserTab, x: Int, y: Int) { draw(tab, [(x, y)]) }

// A page with just this stroke on it.
pub fn open_with(corners: [(Int, Int)]) -> BrowserTab {
  tab = open_tab("/")
  tab.set_frame_rate(20)
  draw(tab, corners)
  tab
}

pub fn count(tab: BrowserTab, selector: Str) -> Int { tab.count(css(selector)) }

pub fn points_of(tab: BrowserTab, selector: Str) -> List<Point> {
  path = tab.attribute(css(selector), "d") else panic("that isn't a path")
  path.replace("M", "").replace("Z", "").split(' ').list().map(pair => {
    (x, y) = pair.cut(',')
    point(x.to_float() else panic("no x"), (y else "").to_float() else panic("no y"))
  })
}

// The outline and the color of every skin, from the bottom of the print to the top.
pub fn drawing_of(tab: BrowserTab) -> List<Text> {
  var skins = List<Text>()
  for layer in 1..=count(tab, ".impression") {
    bands = in_layer(layer, ".band")
    for number in 1..=count(tab, bands) {
      skin = css("{bands}:nth-child({number}) .skin")
      for name in ["d", "fill"] {
        skins.push(tab.attribute(skin, name) else panic("no {name}"))
      }
    }
  }

  skins
}

// A cleared, paused sheet.
pub fn open_cleared() -> BrowserTab {
  tab = open_tab("/")
  tab.set_frame_rate(20)
  for label in ["Pause", "Clear"] { tab.click(label) }
  tab
}

// The print's layers are counted from 1, at the bottom. A serpent has several if a later loop has
// gone round it, but on a sheet that has only just hatched, each has one, and the widest is first.
pub fn in_layer(layer: Int, selector: Str) -> Text { ".impression:nth-of-type({layer}) {selector}" }

pub fn first_skin(tab: BrowserTab, layer: Int) -> List<Point> {
  points_of(tab, in_layer(layer, ".band:first-child .skin"))
}

// The outline of each serpent, on a sheet that has only just hatched.
pub fn first_skins(tab: BrowserTab) -> List<List<Point>> {
  List.filled_by(count(tab, ".serpent"), i => first_skin(tab, i + 1))
}

pub fn first_shade(tab: BrowserTab, layer: Int) -> Text? {
  tab.attribute(css(in_layer(layer, ".band:first-child .skin")), "fill")
}

// A cleared, paused sheet with Draft on.
pub fn open_drafting() -> BrowserTab {
  tab = open_cleared()
  tab.click("Draft")
  tab
}

pub fn tap_each(tab: BrowserTab, corners: [(Int, Int)]) {
  for (x, y) in corners { tap(tab, x, y) }
}

// The draft's own line, without its copies.
pub fn drafted(tab: BrowserTab) -> List<Point> {
  if count(tab, ".draft") == 0 { [] } else { points_of(tab, ".draft .line:nth-child(2)") }
}

// The pointer goes to a whole pixel, which may be a millimeter or two out.
pub fn passes_through(line: [Point], corners: [(Int, Int)]) -> Bool {
  line.size == corners.size and every i, at in polygon(corners) { distance(line[i], at) < 2.5 }
}

// The person's drawing, as it's saved in the browser.
pub fn saved_drawing(tab: BrowserTab) -> Text {
  tab.stored(:local, "design") else panic("nothing was saved")
}

// The lengths that these elements show.
pub fn lengths_in_cm(tab: BrowserTab, selector: Str) -> List<F64> {
  tab.texts(css(selector)).map(text => text.replace(" cm", "").to_float() else panic("no length"))
}

// Presses "Copy a link", and returns an address to open.
pub fn copy_link(tab: BrowserTab) -> Text {
  tab.click("Copy a link")
  (_, fragment) = (tab.copied() else panic("nothing was copied")).cut('#')
  "/#{fragment else panic("that isn't a link")}"
}

// The keys are separated by spaces.
pub fn press_each(tab: BrowserTab, keys: Str) {
  for key in keys.words() { tab.press(key) }
}
