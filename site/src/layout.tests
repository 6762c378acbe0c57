// Where things are, in windows from a phone's size up. The workshop stays put whatever is said
// about a ride, and what the player needs is on the screen.
import test_tabs { BoundingBox, BrowserTab, css, open_blank_tab, open_tab, role, wait }
import ./helpers/opening { open_and_build, open_saved, open_saved_wheel }
import ./helpers/pixels { hex }
import ./helpers/playing { add, ask, build_square, roll }
import ./helpers/pointing { Pointer, hold_and_turn, on_bench }
import ./helpers/reading { score, title, verdict }
import ./helpers/saves { afresh, save_with, saved_attempt, saved_wheel }
import ./paint/colors
import ./rules/progress { Attempt }

with test_tabs

const bumpy = "D G E B F A'"
const windows = [(1024, 768), (820, 1180), (390, 844), (360, 740)]

// A low frame rate makes a whole ride quick to watch.
fn use_window(tab: BrowserTab, size: (Int, Int)) {
  tab.resize(size.0, size.1)
  tab.set_frame_rate(4)
}

// These are measured from the top of the page, since a step scrolls to its target.
fn places(tab: BrowserTab) -> List<BoundingBox> {
  top = tab.bounding_box(css(".page")).y
  boxes = tab.bounding_boxes(css("#bench, .axle li, .pile button"))
  boxes.map(box => BoundingBox { ..box, y: box.y - top })
}

test "nothing moves when a lost ride ends, when its jolts are picked, or when its result goes" {
  set_time_limit(2m)
  tab = open_saved_wheel(5, bumpy)
  use_window(tab, each(windows))
  before = places(tab)
  tab.click("Roll")
  expect places(tab) == before
  wait(7s)
  expect verdict(tab).starts_with("7 jolts") and places(tab) == before
  for number in 1..=7 {
    tab.click(css(".jolts button:nth-child({number})"))
    expect verdict(tab).starts_with("Jolt {number}:") and places(tab) == before
  }

  tab.click("Flip G")
  expect verdict(tab) == "The wheel is whole. Roll it!" and places(tab) == before
}

test "nothing moves when a win brings its score and Next road" {
  set_time_limit(2m)
  tab = open_saved_wheel(5, "A' D G E B F")
  use_window(tab, each(windows))
  before = places(tab)
  tab.click("Roll")
  wait(7s)
  expect score(tab) == "Won in 1 roll" and tab.is_visible("Next road") and places(tab) == before
}

test "a nudge that spans the end of a ride leaves the wheel as it was" {
  tab = open_saved_wheel(5, bumpy)
  use_window(tab, (1024, 768))
  tab.click("Roll")
  hold_and_turn(tab, [105.0, 114.0])
  (to, pressed) = (on_bench(tab, 114.0), tab.bounding_box(css("#bench")))
  wait(7s)
  expect verdict(tab).starts_with("7 jolts")

  // The pointer moves one pixel in the window, wherever the big wheel is by now.
  fall = tab.bounding_box(css("#bench")).y - pressed.y
  tab.point_at(css("#bench"), to.0 + 1.0, to.1 - fall)
  tab.pointer_up()
  expect saved_wheel(tab, 5) == bumpy and tab.is_disabled("Undo")
}

test "a double tap after a ride flips one wedge, and flips it back" {
  tab = open_saved_wheel(5, bumpy)
  use_window(tab, (390, 844))
  tab.click("Roll")
  tab.click("Skip")
  (x, y) = on_bench(tab, 105.0)
  tab.point_at(css("#bench"), x, y)
  tapped = tab.bounding_box(css("#bench"))
  for wheel in ["D G' E B F A'", bumpy] {
    tab.finger_down(css("#bench"), x, y - (tab.bounding_box(css("#bench")).y - tapped.y))
    tab.finger_up()
    expect saved_wheel(tab, 5) == wheel
  }
}

// These include both sides of each width at which the style sheet changes.
const widths = [360, 375, 412, 480, 600, 704, 705, 768, 900, 1024, 1199, 1200, 1280, 1600]

// Where things are at every width. At each one, nothing may be cut off or covered.
fn survey(tab: BrowserTab) -> List<List<BoundingBox>> {
  widths.map(width => {
    tab.resize(width, 1100)
    stage = tab.bounding_box(css(".stage"))
    parts = tab.bounding_boxes(
      css(".stage > header > *, .report :is(p, .roll, .jolts, .show-me, .replay, .next)")
    )
    for at, part in parts {
      expect is_inside(part, stage) and not parts[..at].any(other => other.overlaps(part))
    }

    expect not tab.overflows_horizontally(css("html, #verdict, #tip, .score"))
    places(tab)
  })
}

fn is_inside(inner: BoundingBox, outer: BoundingBox) -> Bool {
  outer.x <= inner.x
    and outer.y <= inner.y
    and inner.x + inner.width <= outer.x + outer.width
    and inner.y + inner.height <= outer.y + outer.height
}

fn win_in_another_tab(tab: BrowserTab, road: Int) {
  attempt = Attempt { ..saved_attempt(tab, road), is_won: true, rolls: 1234, tips: 567 }
  tab.store(:local, "progress", save_with(road, attempt))
  expect score(tab) == "Won in 1,234 rolls, with 567 tips"
}

// The wheels have the longest cause and the most jolts that a search found, the longest tip, no
// listed jolt, and a win. A touch screen has larger words and buttons.
test "at no width does anything that's said about a ride or a wheel move them, or get cut off" {
  set_time_limit(2m)
  (road, wheel, step, has_touch) = each(
    (8, "J' B A' I' H K' G F", 675, false),
    (5, "D' G' H A E' B'", 100, false),
    (5, bumpy, 435, false),
    (5, bumpy, 435, true),
    (10, "C H D B' I' K J A", 409, false),
    (1, "F' C E D' B", 100, false),
  )

  tab = open_saved_wheel(road, wheel, has_touch: has_touch)
  tab.set_frame_rate(4)
  before = survey(tab)
  tab.click("Roll")
  expect survey(tab) == before
  tab.click("Skip")
  expect survey(tab) == before
  tab.type("Replay", "{step}")
  win_in_another_tab(tab, road)
  expect survey(tab) == before
  tab.click(ask)
  expect survey(tab) == before
}

test "a mouse, a finger and the keyboard can each reach every jolt's button" {
  set_time_limit(2m)
  tab = open_saved_wheel(5, "D' G' H A E' B'")
  use_window(tab, (each(360, 705), 900))
  tab.click("Roll")
  tab.click("Skip")
  win_in_another_tab(tab, 5)
  (jolts, way) = (css(".jolts"), each("mouse", "finger", "keyboard"))
  for number in 1..=9 {
    button = css(".jolts button:nth-child({number})")
    if way == "keyboard" {
      for key in ["tab", "enter"] { tab.press(key) }
    } else {
      // This aims for the row's middle, since a swipe may scroll a little more or less than it
      // moves.
      (box, row) = (tab.bounding_box(button), tab.bounding_box(jolts))
      shift = box.x + box.width / 2.0 - (row.x + row.width / 2.0)
      if way == "mouse" {
        tab.scroll_by(jolts, shift, 0.0)
      } else if not is_inside(box, row) {
        Pointer.finger.drag(tab, jolts, [
          (row.width - 10.0, 12.0),
          (row.width - 10.0 - shift, 12.0),
        ])
      }
    }

    expect is_inside(tab.bounding_box(button), tab.bounding_box(jolts))
    if way == "mouse" { tab.click(button) } else if way == "finger" { tab.tap(button) }
    expect verdict(tab).starts_with("Jolt {number}:")
  }
}

test "the street, Roll and the pile are on the first screen, or on a phone the pile's first row" {
  (window, pile) = each(((390, 844), ".pile button:first-child"), ((1280, 800), ".pile"))
  tab = open_saved_wheel(5, bumpy)
  use_window(tab, window)
  tab.click("Roll")
  tab.click("Skip")
  expect tab.bounding_box(css(".page")).y == 0.0
  expect tab.bounding_boxes(css("#street, .roll, {pile}"))
    .all(box => box.y + box.height <= F64(window.1))
}

test "the busiest road fits a phone, with its whole pile on the first screen" {
  tab = open_tab("/")
  tab.resize(390, 800)
  tab.click("Road 8")
  pile = tab.bounding_box(css(".pile"))
  expect pile.y + pile.height < 800.0
  add(tab, "GDAFHELB")
  roll(tab)
  expect not tab.overflows_horizontally(css("html"))
}

test "on a phone, the view follows the cart" {
  tab = open_tab("/")
  tab.resize(390, 800)
  build_square(tab)
  roll(tab)
  for step in ["270", "450"] {
    tab.type("Replay", step)

    // The canvas is 4,041 mm across, and the hub's brass ring is 36 mm from the axle.
    box = tab.bounding_box(css("#street"))
    above_axle = box.height - (880.0 + 36.0) * box.width / 4041.0
    expect hex(tab.color_at(css("#street"), box.width / 2.0, above_axle)) == colors.brass
  }
}

test "on a phone, Previous mile is on the first screen, and stays put from mile to mile" {
  tab = open_blank_tab()
  tab.add_touch_screen()
  tab.resize(390, 800)
  tab.store(:local, "progress", `{"last_road":11,"attempts":[[10,{"rolls":12,"is_won":true}]]}`)
  tab.visit("/")
  (button, pile) = (tab.bounding_box("Previous mile"), tab.bounding_box(css(".pile")))
  expect button.y >= 0.0 and pile.y + pile.height < 800.0
  tab.tap("Previous mile")
  expect title(tab) == "Open Road, mile 2" and score(tab) == "Won in 12 rolls"
  expect tab.bounding_box("Previous mile") == button
  expect not tab.overflows_horizontally(css("html"))
}

test "on a phone, asking brings the tip, Do it and all the cards onto the screen" {
  set_time_limit(2m)
  tab = open_and_build(8, "L J' D A F' H B E'")
  tab.resize(390, 800)
  roll(tab)
  if each(false, true) { tab.press("w") } else { tab.click(ask) }
  wait(1s)
  boxes = tab.bounding_boxes(css("#tip, .tip-row .primary, .axle li"))
  expect boxes.size == 10 and boxes.all(box => box.y >= 0.0 and box.y + box.height <= 800.0)
  expect not tab.overflows_horizontally(css("html"))
}

test "in a wide window, the longest tip moves nothing, and the pile stays on the screen" {
  tab = open_and_build(5, "D G E B F A'")
  tab.resize(each(1200, 1280), 800)
  roll(tab)
  (button, pile) = (tab.bounding_box(ask), tab.bounding_box(css(".pile")))
  tab.click(ask)
  expect (tab.bounding_box(ask), tab.bounding_box(css(".pile"))) == (button, pile)
  expect pile.y + pile.height < 800.0
}

test "on a short phone, the report covers none of the game, and can be dismissed" {
  tab = open_saved("not json")
  tab.resize(390, 660)
  expect not tab.bounding_box(css(".alert")).overlaps(tab.bounding_box(role(:tabpanel)))
  tab.click("Dismiss")
  expect not tab.is_visible(afresh)
}
