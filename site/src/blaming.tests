// Which rim and which cards are blamed for a jolt, and how that's shown. Which jolts get a button
// and a number is in listing.tests.
import test_tabs { css }
import ./helpers/opening { open_build_and_roll, open_on_road }
import ./helpers/pictures { picture_of }
import ./helpers/pixels { bench_color, ramps_color, street_color }
import ./helpers/playing { build, roll }
import ./helpers/reading { blamed, jolt_buttons, verdict }
import ./paint/colors
import ./paint/shapes { around }
import ./paint/trace { axle_now }
import ./paint/wheels { letter_disc }

with test_tabs

// Both halves of the second side are the wrong way round, so they make a point where the road has
// a crown. The other three sides are right.
const pointed = "C B D' E F"

test "a point on a crown makes one bump in a turn, and only its wedges are blamed" {
  tab = open_build_and_roll(1, pointed)

  // The point's longest radius is 614.7 mm, and the crown is 438 mm down.
  expect verdict(tab)
    == "1 jolt in the first turn, up to 177 mm off level. Pick one to see its cause."
  expect jolt_buttons(tab) == ["1 ▲ 177 mm"]
  expect blamed(tab) == "BD"
  expect bench_color(tab, 135.0, 610.0) == colors.bump
  expect bench_color(tab, 45.0, 425.0) == colors.of_wedge(2)
}

test "picking a jolt takes the cart there, and explains it" {
  tab = open_build_and_roll(1, pointed)
  tab.click("Jolt 1, a bump of 177 mm")
  expect tab.has_text(css("#verdict"), "on wedges B and D, props the cart up.")

  // That's one and a half arches along, and the lit point stands on the crown.
  expect street_color(tab, 1154.0, 430.0) == colors.bump

  // It does so again a turn later, five and a half arches along.
  tab.type("Replay", "495")
  expect tab.has_text(css("#verdict"), "on wedges B and D, props the cart up.")
  expect street_color(tab, 4245.0, 430.0) == colors.bump
}

test "the slider moves the cart, and keeps the whole trace" {
  tab = open_build_and_roll(1, pointed)
  tab.type("Replay", "45")
  expect street_color(tab, 381.0, 390.0) == colors.of_wedge(2)
  expect street_color(tab, 5800.0, 0.0) == colors.level
  tab.type("Replay", "135")
  expect verdict(tab).starts_with("Jolt 1:")
}

test "the blame goes when the wheel changes, and comes back with Undo" {
  tab = open_build_and_roll(1, pointed)
  tab.click("Flip C")
  expect tab.count(css(".jolts button")) == 0 and tab.count(css(".blamed")) == 0
  expect bench_color(tab, 135.0, 610.0) != colors.bump
  tab.click("Undo")
  expect tab.count(css(".jolts button")) == 1
}

// On the second road, B is a spare whose radius is 510 mm, in the place of one whose radius is 640.
const with_a_short_wedge = "D B A' C"

test "a wedge that's too short is blamed in blue for a drop" {
  tab = open_build_and_roll(2, with_a_short_wedge)
  tab.type("Replay", "145")

  // The wheel tips over D's last degree, 109, which slips back up the ramp to a depth of 627 mm.
  // It's first over 30 mm down 21° later, since 638.5 cos 21° is 596.
  expect verdict(tab).starts_with("Jolt 1: the rim from 130° to ")
  expect verdict(tab).ends_with("on wedge B, falls short of the road.")
  expect blamed(tab) == "B"
  expect bench_color(tab, 140.0, 510.0) == colors.drop
}

test "the lit rim is the stretch that's named, and no more of its wedge" {
  tab = open_build_and_roll(2, with_a_short_wedge)
  tab.click("Jolt 1, a drop of 112 mm")
  expect verdict(tab) == "Jolt 1: the rim from 130° to 164°, on wedge B, falls short of the road."
  for degrees in 130..=164 by 2 { expect bench_color(tab, F64(degrees), 510.0) == colors.drop }

  // B runs from 110° to 180°, and the line's round ends add about 3° each.
  for degrees in [112.0, 126.0, 168.0, 178.0] {
    expect bench_color(tab, degrees, 510.0) != colors.drop
  }
}

test "drops are traced in blue below the band, and bumps in red above it" {
  tab = open_build_and_roll(2, with_a_short_wedge)
  expect tab.texts(css(".jolts button b")) == ["1 ▼", "2 ▼"]

  // The second jolt is worst 1,893 mm along, and the third 3,875 mm along.
  expect tab.is_visible("Jolt 2, a drop of 80 mm")
  expect ramps_color(tab, 1900.0, 79.0) == colors.drop
  expect ramps_color(tab, 2500.0, 0.0) == colors.level
  expect ramps_color(tab, 3850.0, -44.0) == colors.bump

  // These points would be on their badges, beside the numbers, but the third is a later jolt.
  expect ramps_color(tab, 1893.0 + 48.0, 79.0 + 135.0) == colors.drop
  expect ramps_color(tab, 3875.0 + 48.0, -44.0 - 135.0) != colors.bump
}

test "a wedge that hangs clear of the road between two corners isn't blamed for their bump" {
  tab = open_on_road(2)

  // B is round, 510 mm out, from 0° to 70°. The corners of D and A beside it are 640 mm out.
  build(tab, "B A' C D")
  roll(tab)
  tab.click(css(".jolts button:first-child"))
  expect blamed(tab) == "AD"
  expect verdict(tab).contains("on wedges D and A,")
  expect bench_color(tab, 35.0, 490.0) == colors.of_wedge(1)
  expect bench_color(tab, 359.5, 638.0) == colors.bump
  expect bench_color(tab, 70.5, 638.0) == colors.bump
}

test "no number covers the big wheel's arrow" {
  tab = open_on_road(5)
  tab.resize(1280, 800)
  build(tab, "D G E B F A'")
  roll(tab)
  for (degrees, radius) in [(0.0, 722.0), (0.0, 745.0), (-1.8, 765.0), (1.8, 765.0)] {
    expect bench_color(tab, degrees, radius) == colors.brass
  }
}

test "neither a number nor the trace covers a letter on the cart's wheel" {
  set_time_limit(2m)
  (tab, wheel) = (open_on_road(8), "J' D A F' H B E' L")
  tab.resize(1280, 800, pixel_ratio: 3.0)
  build(tab, wheel)
  roll(tab)

  // The numbers are all in the first turn, so the cart has to go back to be among them.
  step = each(none, some(180))
  if step is some(at) { tab.type("Replay", "{at}") }
  picture = picture_of(tab, 8, wheel, step: step)
  shown = picture.playback
  for mounted in picture.wheel.mounted() {
    letter = letter_disc(mounted, F64(shown.step()) + 0.5, 105.0).center.plus(axle_now(shown))

    // Ink on a wedge's paint is never as strongly colored as a number or the trace is.
    for degrees in 0..360 by 30 {
      color = picture.color_at(letter.plus(around(F64(degrees), 46.0)))
      expect color.r - color.g < 100 and color.b - color.r < 100 and color.g - color.r < 100
    }
  }
}
