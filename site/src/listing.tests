// Only the first turn's jolts are listed.
import test_tabs { BrowserTab, css }
import ./paint/colors
import ./playing { bench_color, build, open_on_road, roll, verdict }

with test_tabs

const pick_one = "off level. Pick one to see its cause."

fn ride(road: Int, wheel: Str) -> BrowserTab {
  tab = open_on_road(road)
  build(tab, wheel)
  roll(tab)
  tab
}

fn buttons(tab: BrowserTab) -> List<Text> { tab.texts(css(".jolts button")) }
fn pressed(tab: BrowserTab) -> List<Text> { tab.texts(css(".jolts [aria-pressed=true]")) }

test "a wheel that jolts 13 times on its way to the flag lists its first turn's 7" {
  tab = ride(5, "D G E B F A'")
  expect verdict(tab) == "7 jolts in the first turn, up to 256 mm {pick_one}"
  expect buttons(tab).join(", ")
    == "1 ▲ 256 mm, 2 ▼ 89 mm, 3 ▲ 172 mm, 4 ▼ 40 mm, 5 ▲ 90 mm, 6 ▼ 34 mm, 7 ▲ 256 mm"
}

test "a jolt that runs on past 360° keeps its button, and the next is a later jolt" {
  tab = ride(5, "D G E B F A'")
  for step in ["307", "380", "408"] {
    tab.type("Replay", step)
    expect pressed(tab) == ["7 ▲ 256 mm"]
    expect verdict(tab) == "Jolt 7: the rim from 357° to 1°, on wedges A and D, props the cart up."
  }

  tab.type("Replay", "409")
  expect pressed(tab).is_empty() and verdict(tab).starts_with("7 jolts in the first turn")
  tab.type("Replay", "435")
  expect pressed(tab).is_empty() and buttons(tab).size == 7
  expect verdict(tab)
    == "Later jolt: the rim from 53° to 84°, on wedges D and G, falls short of the road."
}

test "one wrong flip reads as one jolt" {
  tab = ride(8, "G D A F H B E' L")
  expect verdict(tab) == "1 jolt in the first turn, up to 234 mm {pick_one}"
  expect buttons(tab) == ["1 ▲ 234 mm"]
  tab.click(css(".jolts button"))
  expect verdict(tab) == "Jolt 1: the rim from 135° to 139°, on wedge F, props the cart up."
}

test "two wedges that are swapped read as a drop and a bump" {
  expect buttons(ride(2, "D A' E C")) == ["1 ▼ 83 mm", "2 ▲ 258 mm"]
}

test "mending the one jolt wins, and leaves no buttons" {
  tab = ride(1, "F' C E D B")
  expect verdict(tab) == "1 jolt in the first turn, up to 177 mm {pick_one}"
  tab.click("Flip D")
  roll(tab)
  expect verdict(tab) == "Perfectly level! The axle stayed within 1 mm."
  expect buttons(tab).is_empty() and tab.texts(css(".score")) == ["Won in 2 rolls"]
}

test "the summary's size is the largest button's, though a later jolt is larger" {
  // The second turn has a drop of 159 mm.
  tab = ride(2, "D B A' C")
  expect verdict(tab) == "2 jolts in the first turn, up to 112 mm {pick_one}"
  expect buttons(tab) == ["1 ▼ 112 mm", "2 ▼ 80 mm"]
}

test "a wheel that only jolts in its second turn loses, and says where to look" {
  tab = ride(49, "F' I' E' B' J' A D H")
  expect verdict(tab)
    == "0 jolts in the first turn, but the axle leaves the band later. Drag Replay to see why."
  expect tab.count(css(".jolts, .win, .score")) == 0 and not tab.is_visible("Next road")
  expect tab.count(css(".blamed")) > 0
  tab.type("Replay", "508")
  expect verdict(tab)
    == "Later jolt: parts of the rim from 134° to 150°, on wedges B and J, prop the cart up."
}

test "a later jolt's rim and cards are still lit when Replay stops in it" {
  tab = ride(1, "C B D' E F")
  tab.type("Replay", "495")
  expect verdict(tab).starts_with("Later jolt: ")
  expect tab.texts(css(".axle .name.blamed b")) == ["B", "D"]
  expect bench_color(tab, 135.0, 610.0) == colors.bump
}
