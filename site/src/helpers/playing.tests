// Steps that the page tests share.
import test_tabs { BrowserTab, TestColor, css }
import ./pointing { on_bench }

pub fn add(tab: BrowserTab, letters: Str) {
  for letter in letters.chars { tab.click("Add {letter}") }
}

// Builds a wheel such as "F E' D", where a ' marks a flipped wedge.
pub fn build(tab: BrowserTab, wheel: Str) {
  for word in wheel.split(' ') {
    tab.click("Add {Char(word[0])}")
    if word.ends_with("'") { tab.click("Flip {Char(word[0])}") }
  }
}

// This isn't the order that the road was derived from.
pub fn build_square(tab: BrowserTab) {
  add(tab, "CBDEF")
  tab.click("Flip B")
}

pub fn roll(tab: BrowserTab) {
  tab.click("Roll")
  tab.click("Skip")
}

pub fn verdict(tab: BrowserTab) -> Text { tab.texts(css("#verdict")).join("") }
pub fn order(tab: BrowserTab) -> Text { tab.texts(css(".axle .name b")).join("") }

pub fn fullness(tab: BrowserTab) -> Text { tab.texts(css(".bench figcaption")).join("") }

pub fn bench_color(tab: BrowserTab, degrees: F64, radius: F64) -> Text {
  (x, y) = on_bench(tab, degrees, radius: radius)
  hex(tab.color_at(css("#bench"), x, y))
}

// The color at a place on the first road, in millimeters from the start line and below the level
// line. Its eight arches are each 773 mm wide, and a wide window has them in its middle.
pub fn street_color(tab: BrowserTab, x: F64, y: F64) -> Text { color_by_middle(tab, x - 3091.0, y) }

// The same for the second road, which repeats every 3,057 mm.
pub fn ramps_color(tab: BrowserTab, x: F64, y: F64) -> Text { color_by_middle(tab, x - 3057.0, y) }

fn color_by_middle(tab: BrowserTab, x: F64, y: F64) -> Text {
  box = tab.bounding_box(css("#street"))
  scale = box.height / 2520.0
  (left, top) = (box.width / 2.0 + x * scale, box.height + (y - 880.0) * scale)
  hex(tab.color_at(css("#street"), left, top))
}

pub fn hex(color: TestColor) -> Text {
  if color.a < 128 { "clear" } else { "#{color.r.hex(2)}{color.g.hex(2)}{color.b.hex(2)}" }
}
