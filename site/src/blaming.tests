import test_tabs { BrowserTab, css, open_tab }
import ./paint/colors
import ./playing { add, bench_color, roll, street_color, verdict }

with test_tabs

// Both halves of the second side are the wrong way round, so they make a point where the road has
// a crown. The other three sides are right.
fn ride_with_a_point() -> BrowserTab {
  tab = open_tab("/")
  add(tab, "CBDEF")
  tab.click("Flip D")
  roll(tab)
  tab
}

test "a point on a crown makes one bump in each turn, and only its wedges are blamed" {
  tab = ride_with_a_point()

  // The point's longest radius is 614.7 mm, and the crown is 438 mm down.
  expect verdict(tab) == "2 jolts, up to 177 mm off level. Pick one to see its cause."
  expect tab.texts(css(".jolts button")) == ["1 ▲ 177 mm", "2 ▲ 177 mm"]
  expect tab.texts(css(".axle .name.blamed b")) == ["B", "D"]
  expect bench_color(tab, 135.0, 610.0) == colors.bump
  expect bench_color(tab, 45.0, 425.0) == colors.of_wedge(2)
}

test "picking a jolt takes the cart there, and explains it" {
  tab = ride_with_a_point()
  tab.click("Jolt 2, a bump of 177 mm")
  expect tab.has_text(css("#verdict"), "on wedges B and D, props the cart up.")

  // That's five and a half arches along, and the lit point stands on the crown.
  expect street_color(tab, 4245.0, 430.0) == colors.bump
}

test "the slider moves the cart, and keeps the whole trace" {
  tab = ride_with_a_point()
  tab.type("Replay", "45")
  expect street_color(tab, 381.0, 390.0) == colors.of_wedge(2)
  expect street_color(tab, 5800.0, 0.0) == colors.level
  tab.type("Replay", "135")
  expect verdict(tab).starts_with("Jolt 1:")
}

test "the blame goes when the wheel changes, and comes back with Undo" {
  tab = ride_with_a_point()
  tab.click("Flip C")
  expect tab.count(css(".jolts button")) == 0 and tab.count(css(".blamed")) == 0
  expect bench_color(tab, 135.0, 610.0) != colors.bump
  tab.click("Undo")
  expect tab.count(css(".jolts button")) == 2
}

test "a wedge that's too short is blamed in blue for a drop" {
  tab = open_tab("/")
  tab.click("Road 2")

  // B is a spare whose radius is 510 mm, in the place of one whose radius is 640.
  add(tab, "DBAC")
  tab.click("Flip A")
  roll(tab)
  tab.type("Replay", "145")

  // The wheel tips over D's last degree, 109, which slips back up the ramp to a depth of 627 mm.
  // It's first over 30 mm down 21° later, since 638.5 cos 21° is 596.
  expect verdict(tab).starts_with("Jolt 1: the rim from 130° to ")
  expect verdict(tab).ends_with("on wedge B, falls short of the road.")
  expect tab.texts(css(".axle .name.blamed b")) == ["B"]
  expect bench_color(tab, 140.0, 510.0) == colors.drop
}
