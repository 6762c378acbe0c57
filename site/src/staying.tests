// The big wheel, the cards and the pile stay where they are, whatever is said about a ride.
import test_tabs { BoundingBox, BrowserTab, css, wait }
import ./playing { on_bench, open_on_wheel, saved_wheel, verdict }

with test_tabs

const bumpy = "D G E B F A'"
const windows = [(1024, 768), (820, 1180), (390, 844), (360, 740)]

fn open_at(window: (Int, Int), road: Int, wheel: Str) -> BrowserTab {
  tab = open_on_wheel(road, wheel)
  tab.resize(window.0, window.1)
  tab.set_frame_rate(4)
  tab
}

// These are measured from the top of the page, since a step scrolls to its target.
fn places(tab: BrowserTab) -> List<BoundingBox> {
  top = tab.bounding_box(css(".page")).y
  boxes = tab.bounding_boxes(css("#bench, .axle li, .pile button"))
  boxes.map(box => BoundingBox { ..box, y: box.y - top })
}

test "nothing moves when a lost ride ends, when its jolts are picked, or when its result goes" {
  set_time_limit(2m)
  tab = open_at(each(windows), 5, bumpy)
  before = places(tab)
  tab.click("Roll")
  expect places(tab) == before
  wait(7s)
  expect verdict(tab).starts_with("7 jolts") and places(tab) == before
  for number in 1..=7 {
    tab.click(css(".jolts button:nth-child({number})"))
    expect verdict(tab).starts_with("Jolt {number}:") and places(tab) == before
  }

  tab.click("Flip G")
  expect verdict(tab) == "The wheel is whole. Roll it!" and places(tab) == before
}

test "nothing moves when a win brings its score and Next road" {
  set_time_limit(2m)
  tab = open_at(each(windows), 5, "A' D G E B F")
  before = places(tab)
  tab.click("Roll")
  wait(7s)
  expect tab.is_visible("Won in 1 roll") and tab.is_visible("Next road") and places(tab) == before
}

test "the street, Roll and the pile are on the first screen, or on a phone the pile's first row" {
  (window, pile) = each(((390, 844), ".pile button:first-child"), ((1280, 800), ".pile"))
  tab = open_at(window, 5, bumpy)
  tab.click("Roll")
  tab.click("Skip")
  expect tab.bounding_box(css(".page")).y == 0.0
  expect tab.bounding_boxes(css("#street, .roll, {pile}"))
    .all(box => box.y + box.height <= F64(window.1))
}

test "a nudge that spans the end of a ride leaves the wheel as it was" {
  tab = open_at((1024, 768), 5, bumpy)
  tab.click("Roll")
  (from, to) = (on_bench(tab, 105.0, 300.0), on_bench(tab, 114.0, 300.0))
  tab.point_at(css("#bench"), from.0, from.1)
  tab.pointer_down()
  tab.point_at(css("#bench"), to.0, to.1)
  pressed = tab.bounding_box(css("#bench"))
  wait(7s)
  expect verdict(tab).starts_with("7 jolts")

  // The pointer moves one pixel in the window, wherever the big wheel is by now.
  fall = tab.bounding_box(css("#bench")).y - pressed.y
  tab.point_at(css("#bench"), to.0 + 1.0, to.1 - fall)
  tab.pointer_up()
  expect saved_wheel(tab, 5) == bumpy and tab.is_disabled("Undo")
}

test "a double tap after a ride flips one wedge, and flips it back" {
  tab = open_at((390, 844), 5, bumpy)
  tab.click("Roll")
  tab.click("Skip")
  (x, y) = on_bench(tab, 105.0, 300.0)
  tab.point_at(css("#bench"), x, y)
  tapped = tab.bounding_box(css("#bench"))
  for wheel in ["D G' E B F A'", bumpy] {
    tab.finger_down(css("#bench"), x, y - (tab.bounding_box(css("#bench")).y - tapped.y))
    tab.finger_up()
    expect saved_wheel(tab, 5) == wheel
  }
}
