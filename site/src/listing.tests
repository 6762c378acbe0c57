// Which jolts get a button and a number, what the summary says of them, and Show me.
import test_tabs { BrowserTab, css }
import ./helpers/opening { open_and_build, open_build_and_roll, open_on_road }
import ./helpers/pictures { picture_of }
import ./helpers/pixels { bench_color, hex, ramps_color }
import ./helpers/playing { roll }
import ./helpers/reading { blamed, jolt_buttons, score, verdict }
import ./paint/bench { numbers_on_bench }
import ./paint/colors
import ./paint/shapes { around, axle_point, point }
import ./paint/trace { axle_now, numbers_on_street }

with test_tabs

const pick_one = "off level. Pick one to see its cause."
const none_listed = "0 jolts in the first turn, but the axle leaves the band later."

fn pressed(tab: BrowserTab) -> List<Text> { tab.texts(css(".jolts [aria-pressed=true]")) }

test "a wheel that jolts 13 times on its way to the flag lists its first turn's 7" {
  tab = open_build_and_roll(5, "D G E B F A'")
  expect verdict(tab) == "7 jolts in the first turn, up to 256 mm {pick_one}"
  expect jolt_buttons(tab).join(", ")
    == "1 ▲ 256 mm, 2 ▼ 89 mm, 3 ▲ 172 mm, 4 ▼ 40 mm, 5 ▲ 90 mm, 6 ▼ 34 mm, 7 ▲ 256 mm"
}

test "a jolt that runs on past 360° keeps its button, and the next is a later jolt" {
  tab = open_build_and_roll(5, "D G E B F A'")
  for step in ["307", "380", "408"] {
    tab.type("Replay", step)
    expect pressed(tab) == ["7 ▲ 256 mm"]
    expect verdict(tab) == "Jolt 7: the rim from 357° to 1°, on wedges A and D, props the cart up."
  }

  tab.type("Replay", "409")
  expect pressed(tab).is_empty() and verdict(tab).starts_with("7 jolts in the first turn")
  tab.type("Replay", "435")
  expect pressed(tab).is_empty() and jolt_buttons(tab).size == 7
  expect verdict(tab)
    == "Later jolt: the rim from 53° to 84°, on wedges D and G, falls short of the road."
}

test "one wrong flip reads as one jolt" {
  tab = open_build_and_roll(8, "G D A F H B E' L")
  expect verdict(tab) == "1 jolt in the first turn, up to 234 mm {pick_one}"
  expect jolt_buttons(tab) == ["1 ▲ 234 mm"]
  tab.click(css(".jolts button"))
  expect verdict(tab) == "Jolt 1: the rim from 135° to 139°, on wedge F, props the cart up."
}

test "two wedges that are swapped read as a drop and a bump" {
  expect jolt_buttons(open_build_and_roll(2, "D A' E C")) == ["1 ▼ 83 mm", "2 ▲ 258 mm"]
}

test "both turns' jolts are traced, and only the first turn's are numbered" {
  tab = open_build_and_roll(2, "D A' E C")

  // Each turn is 3,057 mm long. The second points are on the badges, beside the numbers.
  for (start, is_numbered) in [(0.0, true), (3057.0, false)] {
    expect ramps_color(tab, start + 1253.0, 83.0) == colors.drop
    expect ramps_color(tab, start + 2252.0, -257.0) == colors.bump
    expect (ramps_color(tab, start + 1253.0 + 48.0, 83.0 + 135.0) == colors.drop) == is_numbered
    expect (ramps_color(tab, start + 2252.0 + 48.0, -257.0 - 135.0) == colors.bump) == is_numbered
  }
}

test "the street and the big wheel each show the numbers 1 to 7 once" {
  set_time_limit(2m)
  tab = open_build_and_roll(5, "D G E B F A'")
  tab.resize(1280, 800, pixel_ratio: 3.0)
  picture = picture_of(tab, 5, "D G E B F A'")
  on_bench = numbers_on_bench(picture.wheel, picture.playback)
  on_street = numbers_on_street(picture.wheel, picture.playback)
  expect on_bench.map(((at, _)) => at + 1) == [1, 2, 3, 4, 5, 6, 7] and on_street.size == 7

  for (at, badge) in on_bench {
    color = if at % 2 == 0 { colors.bump } else { colors.drop }
    (x, y) = (badge.center.x + 34.0, badge.center.y)
    expect bench_color(tab, x.atan2(y).to_degrees(), x.hypot(y)) == color
    expect hex(picture.color_at(on_street[at].center.plus(point(48.0, 0.0)))) == color
  }

  for jolt in picture.playback.ride.jolts[7..] {
    beside = point(48.0, if jolt.lurch == :bump { -135.0 } else { 135.0 })
    spot = axle_point(picture.playback.ride.path[jolt.peak]).plus(beside)
    expect hex(picture.color_at(spot)) != colors.of_lurch(jolt.lurch)
  }
}

test "mending the one jolt wins, and leaves no buttons" {
  tab = open_build_and_roll(1, "F' C E D B")
  expect verdict(tab) == "1 jolt in the first turn, up to 177 mm {pick_one}"
  expect not tab.is_visible("Show me")
  tab.click("Flip D")
  roll(tab)
  expect not tab.is_visible("Show me")
  expect verdict(tab) == "Perfectly level! The axle stayed within 1 mm."
  expect jolt_buttons(tab).is_empty() and score(tab) == "Won in 2 rolls"
}

test "the summary's size is the largest button's, though a later jolt is larger" {
  // The second turn has a drop of 159 mm.
  tab = open_build_and_roll(2, "D B A' C")
  expect verdict(tab) == "2 jolts in the first turn, up to 112 mm {pick_one}"
  expect jolt_buttons(tab) == ["1 ▼ 112 mm", "2 ▼ 80 mm"]
}

test "a wheel that only jolts in its second turn loses, and Show me goes to its first jolt" {
  tab = open_build_and_roll(49, "F' I' E' B' J' A D H")
  expect verdict(tab) == none_listed
  expect tab.count(css(".jolts, .win, .score")) == 0 and not tab.is_visible("Next road")
  expect blamed(tab) == "FBJD"
  tab.click("Show me")
  expect tab.value("Replay") == "508"
  expect verdict(tab)
    == "Later jolt: parts of the rim from 134° to 150°, on wedges B and J, prop the cart up."
}

test "past the flag, every later jolt's rim is lit, on the big wheel and on the cart" {
  tab = open_build_and_roll(49, "F' I' E' B' J' A D H")
  tab.resize(1280, 800, pixel_ratio: 3.0)
  picture = picture_of(tab, 49, "F' I' E' B' J' A D H")
  (ended, rim) = (picture.playback, picture.wheel.rim() else panic("the wheel is whole"))
  for (degree, is_lit) in [(4, true), (149, true), (259, true), (60, false)] {
    radius = F64(rim.radius(degree)) / 1000.0
    on_cart = axle_now(ended).plus(around(F64(degree - ended.last_step()), radius))
    expect (bench_color(tab, F64(degree) + 0.5, radius) == colors.bump) == is_lit
    expect (hex(picture.color_at(on_cart)) == colors.bump) == is_lit
  }
}

test "Show me finds a jolt that's one step long, and comes and goes with its result" {
  tab = open_and_build(10, "C H D B' I' K J A")
  tab.click("Roll")
  expect not tab.is_visible("Show me")
  tab.click("Skip")
  expect verdict(tab) == none_listed
  tab.click("Show me")
  expect tab.value("Replay") == "409" and tab.is_visible("Show me")
  expect verdict(tab) == "Later jolt: the rim from 49° to 50°, on wedge H, falls short of the road."
  tab.click("Flip K")
  expect not tab.is_visible("Show me")
  tab.click("Undo")
  expect tab.is_visible("Show me")
}

test "the keyboard goes from Skip to Show me, which lights only that jolt's card" {
  tab = open_build_and_roll(160, "E C D H' I G")
  expect tab.is_visible("Open Road, mile 152")
  tab.press("tab")
  expect tab.is_focused("Show me")
  tab.press("enter")
  expect tab.value("Replay") == "498"
  expect verdict(tab) == "Later jolt: the rim from 138° to 144°, on wedge H, props the cart up."
  expect blamed(tab) == "H"
}

test "a later jolt's rim and cards are lit when Replay stops in it, but it has no number" {
  tab = open_build_and_roll(1, "C B D' E F")

  // This is on the number's badge, which is 95 mm beyond the point.
  tab.type("Replay", "135")
  expect bench_color(tab, 137.8, 710.0) == colors.bump
  tab.type("Replay", "495")
  expect verdict(tab).starts_with("Later jolt: ")
  expect blamed(tab) == "BD"
  expect bench_color(tab, 135.0, 610.0) == colors.bump
  expect bench_color(tab, 137.8, 710.0) != colors.bump
}

test "How to play says which jolts are listed" {
  tab = open_on_road(1)
  tab.click("How to play")
  expect tab.has_text(
    css(".help ol"),
    "Only the jolts that begin in the wheel's first turn are listed and numbered. Drag Replay to",
  )
}
