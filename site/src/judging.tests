// The band and the flag, which the page has to name, paint and judge by alike.
import test_tabs { css, open_blank_tab, open_tab }
import ./helpers/opening { open_build_and_roll, open_on_road }
import ./helpers/pixels { street_color }
import ./helpers/playing { build, roll }
import ./helpers/reading { score, verdict }
import ./paint/colors

with test_tabs

// This road has wheels on both sides of its band, and close to it.
const second_mile = 10

test "a wheel that a wider band would pass loses on a road with a narrow one" {
  tab = open_on_road(second_mile)
  expect tab.is_visible("Open Road, mile 2") and tab.is_visible("Level band ±15 mm")
  build(tab, "F E' D B' I' K J A")
  roll(tab)

  // It's a little over 23 mm off, and the page rounds up.
  expect verdict(tab)
    == "1 jolt in the first turn, up to 24 mm off level. Pick one to see its cause."
  expect tab.count(css(".score")) == 0 and not tab.is_visible("Next road")
}

test "a wheel with a spare in it wins, if it stays in the band" {
  tab = open_build_and_roll(second_mile, "H' C' D B' I' K J A")
  expect verdict(tab) == "Level enough! The axle stayed within 13 mm."
  expect score(tab) == "Won in 1 roll" and tab.is_visible("Next road")
}

test "each road's band is painted as wide as it's said to be, right across the street" {
  set_time_limit(2m)
  tab = open_blank_tab()

  // This makes a pixel about 2 mm.
  tab.resize(1280, 800, pixel_ratio: 4.0)
  tab.visit("/")
  for at, band in [30, 30, 25, 20, 20, 20, 15, 15, 15] {
    tab.click(if at < 8 { "Road {at + 1}" } else { "Open road" })
    expect tab.is_visible("Level band ±{band} mm")
    for x in [-1800.0, 8000.0] {
      (green, backdrop) = (street_color(tab, x, 0.0), street_color(tab, x, -150.0))
      expect green != backdrop
      for side in [-1.0, 1.0] {
        expect street_color(tab, x, side * F64(band - 3)) == green
        expect street_color(tab, x, side * F64(band + 3)) == backdrop
      }
    }
  }
}

test "the flag stands where the ride ends, two repeats along" {
  tab = open_tab("/")

  // That's eight arches of 772.8 mm.
  expect street_color(tab, 6182.0, 200.0) == colors.cream
  expect street_color(tab, 6150.0, 200.0) != colors.cream
  expect street_color(tab, 6215.0, 200.0) != colors.cream
}
