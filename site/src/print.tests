import test_tabs { becomes_true, css, open_tab }
import ./page_helpers { count }

with test_tabs

// The color of each skin in a file, from the bottom of the print to the top.
fn shades_in(svg: Str) -> List<Text> {
  svg.split_text("class=\"skin\"").list()[1..].map(rest => {
    (_, fill) = rest.cut_text("fill=\"")
    (fill else panic("no fill")).cut('"').0
  })
}

test "the skins that a serpent sheds inside a later loop are on top, in both downloads too" {
  set_time_limit(120s)
  tab = open_tab("/#woad.scales.steadily.draw-0-3434s434s4s434s4.draw-2700-6868p068p0p068p0")
  tab.set_frame_rate(20)
  tab.click("Fast")
  expect becomes_true(60s, () => count(tab, ".tiny") == 2)
  expect tab.texts(css(".count")) == ["50 skins", "38 skins"]

  (darkest, palest) = ("rgb(20 40 94)", "rgb(244 243 230)")
  expect tab.attribute(css(".impression:last-child .band:last-child .skin"), "fill") == palest
  for label in ["Download as SVG", "Skins only", "Download as SVG"] { tab.click(label) }
  [whole, bare] = tab.downloads().map(file => shades_in(file.text())) else panic("two files")
  expect whole == bare and bare.size == 88

  // The second serpent's shading is reversed.
  expect [bare[0], bare[40], bare[77], bare[87]] == [darkest, palest, darkest, palest]
}
