// What the street and the verdict show during a ride, after it, and once the wheel has changed.
import test_tabs { BrowserTab, css, open_tab, wait }
import ./helpers/pixels { street_color }
import ./helpers/playing { add, build, build_square, roll }
import ./helpers/reading { verdict }
import ./paint/colors

with test_tabs

test "a square rolls level, and its trace grows behind it" {
  tab = open_tab("/")
  tab.set_frame_rate(5)
  build_square(tab)
  tab.double_click("Roll")
  wait(3s)
  expect verdict(tab) == "Rolling…"
  expect street_color(tab, 1500.0, 0.0) == colors.level
  expect street_color(tab, 5000.0, 0.0) != colors.level
  wait(3s)
  expect verdict(tab) == "Perfectly level! The axle stayed within 1 mm."
  expect street_color(tab, 5000.0, 0.0) == colors.level
}

test "a round quarter lifts the axle over the first arch" {
  tab = open_tab("/")
  add(tab, "ACEF")
  roll(tab)

  // Its radius is 620 mm, and the crown is 438 mm below the level line.
  expect street_color(tab, 381.0, -182.0) == colors.bump
  expect street_color(tab, 381.0, 0.0) != colors.level
}

test "a verdict goes when the wheel changes" {
  tab = open_tab("/")
  build_square(tab)
  roll(tab)
  tab.click("Flip B")
  expect verdict(tab) == "The wheel is whole. Roll it!"
}

test "with reduced motion, the result comes at once" {
  tab = open_tab("/")
  tab.set_reduced_motion(true)
  build_square(tab)
  tab.click("Roll")
  expect verdict(tab) == "Perfectly level! The axle stayed within 1 mm."
}

test "the top orange is still aboard after a level ride, and not after a bumpy one" {
  tab = open_tab("/")
  build_square(tab)
  roll(tab)
  expect street_color(tab, 6182.0 - 150.0, -1075.0) == colors.orange
  tab.click("Flip B")
  roll(tab)
  expect street_color(tab, 6182.0 - 150.0, -1075.0) != colors.orange
}

fn sky(tab: BrowserTab) -> List<Text> {
  List.filled_by(12, at => street_color(tab, -1300.0 + F64(at) * 25.0, -1050.0))
}

test "fireworks that are cut short don't hang in the sky when Undo brings the win back" {
  tab = open_tab("/")
  tab.set_frame_rate(5)
  build_square(tab)
  quiet = sky(tab)
  roll(tab)
  wait(600ms)
  expect sky(tab) != quiet
  tab.click("Flip B")
  wait(1s)
  tab.click("Undo")
  expect verdict(tab).starts_with("Perfectly level!") and sky(tab) == quiet
}

test "a lost ride isn't celebrated" {
  tab = open_tab("/")
  tab.set_frame_rate(5)
  add(tab, "CBDEF")
  quiet = sky(tab)
  roll(tab)
  wait(600ms)
  expect sky(tab) == quiet and tab.count(css(".win")) == 0
}

test "a changed wheel's trace stays faintly behind" {
  tab = open_tab("/")
  add(tab, "CAEF")

  // The round quarter passes over the second crown here.
  before = street_color(tab, 1154.0, -182.0)
  roll(tab)
  tab.click("Remove A")
  after = street_color(tab, 1154.0, -182.0)
  expect after != before and after != colors.bump
}

test "a ride isn't shown on another road, even if the wheel there has the same letters" {
  tab = open_tab("/")
  untraced = street_color(tab, 3000.0, 0.0)
  tab.click("Road 3")
  build(tab, "C' F' A E'")
  roll(tab)
  expect tab.count(css(".win")) == 1 and street_color(tab, 3000.0, 0.0) != untraced
  tab.click("Road 1")
  expect street_color(tab, 3000.0, 0.0) == untraced
  build(tab, "C' F' A E'")
  expect verdict(tab) == "The wheel is whole. Roll it!"
  roll(tab)
  expect tab.count(css(".win")) == 0 and tab.count(css(".won")) == 1
}
