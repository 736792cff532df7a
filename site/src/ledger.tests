import test_tabs { BrowserTab, css, open_tab, wait }
import ./geometry { perimeter }
import ./page_helpers { count, draw, in_layer, lengths_in_cm, open_with, points_of, square, tap }

with test_tabs

// It's in centimeters.
fn skin_on_sheet(tab: BrowserTab, number: Int) -> F64 {
  perimeter(points_of(tab, ".band:nth-child({number}) .skin")) / 10.0
}

test "each serpent's row says what it's doing, from hatching to being held and let go" {
  tab = open_with(square(350, 650))
  draw(tab, square(50, 150))
  tap(tab, 400, 500)
  tap(tab, 600, 500)
  expect tab.texts(css(".name")) == ["Ouroboros", "Jörmungandr"]
  expect tab.texts(css(".phase")) == ["Tightening", "Tightening"]
  expect tab.texts(css(".count")) == ["1 skin", "1 skin"]
  expect lengths_in_cm(tab, "li:first-child .length")[0].is_near(120.0, 1.0)

  tab.click("Fast")
  wait(8s)
  expect tab.texts(css(".phase")) == ["Held tight", "Tiny"]
  expect tab.is_visible("Held tight. Tap a pin to pull it out.")

  // There and back between the pins is 40 cm, and once round a pin is about 7.3.
  expect lengths_in_cm(tab, "li:first-child .length")[0].is_near(47.3, 0.5)
  expect tab.texts(css(".count"))[0] == "{count(tab, in_layer(1, ".skin"))} skins"

  tap(tab, 600, 500)
  expect tab.texts(css(".phase")) == ["Tightening", "Tiny"]
  wait(3s)
  expect tab.texts(css(".phase")) == ["Tiny", "Tiny"] and count(tab, ".tiny") == 2
  expect tab.is_visible("The print is finished. Draw over it, or clear the sheet.")
}

test "the slider, the chart and the sheet agree on every skin, and each is shorter than the last" {
  set_time_limit(120s)
  tab = open_with(square(400, 600))
  tab.click("Fast")
  wait(3s)
  expect count(tab, ".skins rect") == 13
  for number in 1..=13 {
    tab.type("Trace a skin", "{number}")
    length = skin_on_sheet(tab, number)
    expect tab.is_visible("Skin {number} of 13")
    expect lengths_in_cm(tab, ".reading .number")[0].is_near(length, 0.1)
    bar = tab.attribute(css(".skins rect:nth-child({number})"), "height") else ""
    expect (bar.to_float() else 0.0).is_near(100.0 * length / skin_on_sheet(tab, 1), 0.2)
    if number > 1 { expect length < skin_on_sheet(tab, number - 1) }
  }
}

test "a traced skin is picked out on the sheet, until the slider goes back to the end" {
  tab = open_with(square(400, 600))
  wait(2s)
  tab.type("Trace a skin", "2")
  wait(6s)
  expect tab.is_visible("Skin 2 of 13")
  expect points_of(tab, ".tracing") == points_of(tab, ".band:nth-child(2) .skin")
  tab.type("Trace a skin", "13")
  expect count(tab, ".tracing") == 0
}

test "the slider follows the latest skin" {
  tab = open_tab("/")
  wait(2s)
  expect tab.value("Trace a skin") == "{count(tab, ".skin")}"
}

test "the chart shows the serpent that's chosen, and starts afresh with a new sheet" {
  tab = open_tab("/")
  tab.click("Nest")
  tab.click(css(".serpents li:nth-child(3) button"))
  expect tab.texts(css(".skins h2")) == ["Mehen’s skins"]
  expect lengths_in_cm(tab, ".reading .number")[0]
    == lengths_in_cm(tab, "li:nth-child(3) .length")[0]
  tab.click("Spiral")
  expect tab.texts(css(".skins h2")) == ["Ouroboros’s skins"]
  tab.click("Clear")
  expect count(tab, ".skins") == 0
    and tab.is_visible("None yet. Each loop that you draw is listed here.")
}
