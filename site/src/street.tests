// The picture of the road and its tracks, the chalk hint, and the canvases' sharpness.
import test_tabs { css, open_tab, wait }
import ./helpers/opening { open_on_road }
import ./helpers/pixels { ramps_color, street_color }
import ./helpers/playing { add }
import ./paint/colors

with test_tabs

test "the road is drawn with its arches 438 mm below the level line, and its notches 620" {
  tab = open_tab("/")
  expect tab.is_visible("Level band ±30 mm")

  // The third arch's crown is 2.5 arches along, and the notch after it is 3 along.
  expect street_color(tab, 1927.0, 465.0) == colors.road
  expect street_color(tab, 1927.0, 415.0) != colors.road
  expect street_color(tab, 2313.0, 660.0) == colors.road
  expect street_color(tab, 2313.0, 570.0) != colors.road
}

test "a lopsided road is drawn the way round that it's ridden, in both repeats" {
  tab = open_on_road(2)
  backdrop = ramps_color(tab, 1600.0, 150.0)

  // It sinks from 380 to 640 mm in the first 954, and rises again between 1,736 and 2,258.
  for start in [0.0, 3057.0] {
    for (x, depth) in [(700.0, 571.0), (1600.0, 640.0), (2000.0, 509.0), (2450.0, 380.0)] {
      expect ramps_color(tab, start + x, depth - 25.0) == backdrop
      expect ramps_color(tab, start + x, depth + 10.0) != backdrop
    }
  }
}

test "each wedge's track lies under the road that it will roll over" {
  tab = open_tab("/")
  add(tab, "CB")
  expect street_color(tab, 740.0, 800.0) == colors.of_wedge(2)
  expect street_color(tab, 800.0, 800.0) == colors.of_wedge(1)
  expect street_color(tab, 1130.0, 800.0) == colors.of_wedge(1)
  expect street_color(tab, 1190.0, 830.0) == colors.road
}

test "the chalk hint draws the flat road that a round wedge would need" {
  tab = open_tab("/")
  add(tab, "CA")
  expect street_color(tab, 1150.0, 620.0) == colors.road
  tab.click("Chalk hint")
  expect street_color(tab, 1150.0, 620.0) == colors.of_wedge(0)
}

test "both canvases follow the screen's density, each time that the window moves to another" {
  tab = open_tab("/")
  for ratio in [2, 3, 1] {
    tab.resize(1280, 800, pixel_ratio: F64(ratio))
    wait(1s)
    expect tab.attribute(css("#bench"), "width") == "{296 * ratio}"
    expect tab.attribute(css("#street"), "width") == "{1248 * ratio}"
  }
}
