// Adding, flipping and reordering wedges by their buttons and keys.
import test_tabs { css, open_tab }
import ./helpers/pixels { bench_color }
import ./helpers/playing { add }
import ./helpers/reading { fullness, order }
import ./paint/colors

with test_tabs

test "wedges go round the axle in the order that they're added" {
  tab = open_tab("/")
  expect tab.texts(css(".pile button")) == ["A 90°", "B 45°", "C 90°", "D 45°", "E 90°", "F 90°"]
  expect fullness(tab) == "0° of 360°"
  add(tab, "BAC")
  expect fullness(tab) == "225° of 360°"
  expect tab.is_disabled("Add A")
  expect bench_color(tab, 10.0, 400.0) == colors.of_wedge(1)
  expect bench_color(tab, 90.0, 590.0) == colors.of_wedge(0)
  expect bench_color(tab, 180.0, 410.0) == colors.of_wedge(2)
  expect bench_color(tab, 180.0, 470.0) == "clear"
  expect bench_color(tab, 250.0, 400.0) == "clear"
}

test "a wedge that doesn't fit is refused, with the reason" {
  tab = open_tab("/")
  add(tab, "ABCEF")
  expect tab.is_visible("Wedge F spans 90°, and the gap is only 45°.")
  add(tab, "DF")
  expect tab.is_visible("The wheel is full. Take a wedge off first.")
  expect fullness(tab) == "360°, one full turn"
}

test "flipping a wedge swaps its long and short edges" {
  tab = open_tab("/")
  add(tab, "B")
  expect bench_color(tab, 41.0, 520.0) == colors.of_wedge(1)
  expect bench_color(tab, 4.0, 520.0) == "clear"
  tab.click("Flip B")
  expect bench_color(tab, 41.0, 520.0) == "clear"
  expect bench_color(tab, 4.0, 520.0) == colors.of_wedge(1)
}

test "the keyboard reorders the wedges" {
  tab = open_tab("/")
  add(tab, "ABC")
  tab.press_in("Move wedge A", "space")
  for key in ["right", "space"] { tab.press(key) }
  expect order(tab) == "BAC"
  expect bench_color(tab, 90.0, 590.0) == colors.of_wedge(0)
}

test "a card's picture turns over with its wedge" {
  tab = open_tab("/")
  add(tab, "B")

  // The outline begins on the left edge, which is 22.5° from straight down, and 438 or 620 mm long.
  expect (tab.attribute(css(".axle polygon"), "points") else "").starts_with("-168,405 ")
  tab.click("Flip B")
  expect (tab.attribute(css(".axle polygon"), "points") else "").starts_with("-237,573 ")
}
