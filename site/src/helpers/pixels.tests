// Reads the canvases' pixels by arithmetic of its own. It uses none of the code that paints them,
// so that a slip there can't move the picture and the test together.
import test_tabs { BrowserTab, TestColor, css }
import ./pointing { on_bench }

pub fn bench_color(tab: BrowserTab, degrees: F64, radius: F64) -> Text {
  (x, y) = on_bench(tab, degrees, radius: radius)
  hex(tab.color_at(css("#bench"), x, y))
}

// The color at a place on the first road, in millimeters from the start line and below the level
// line. Its eight arches are each 773 mm wide, and a wide window has them in its middle.
pub fn street_color(tab: BrowserTab, x: F64, y: F64) -> Text { color_by_middle(tab, x - 3091.0, y) }

// The same for the second road, which repeats every 3,057 mm.
pub fn ramps_color(tab: BrowserTab, x: F64, y: F64) -> Text { color_by_middle(tab, x - 3057.0, y) }

fn color_by_middle(tab: BrowserTab, x: F64, y: F64) -> Text {
  box = tab.bounding_box(css("#street"))
  scale = box.height / 2520.0
  (left, top) = (box.width / 2.0 + x * scale, box.height + (y - 880.0) * scale)
  hex(tab.color_at(css("#street"), left, top))
}

pub fn hex(color: TestColor) -> Text {
  if color.a < 128 { "clear" } else { "#{color.r.hex(2)}{color.g.hex(2)}{color.b.hex(2)}" }
}
