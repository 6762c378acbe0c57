// What a card does when it's dragged, which depends on where it's let go.
import random
import test_tabs { BoundingBox, BrowserTab, css, wait }
import ./helpers/opening { open_saved_wheel }
import ./helpers/pointing { Pointer, pick_up }
import ./helpers/reading { fullness, order }
import ./helpers/saves { saved_wheel }

with test_tabs

const whole = "A' D G E B F"
const d_card = ".axle li:nth-child(2)"

fn drop_d_on(tab: BrowserTab, target: Str, x: F64, y: F64) {
  pick_up(tab, :mouse, css(d_card), x: 40.0)
  tab.point_at(css(".axle ul"), 150.0, 70.0)
  tab.point_at(target, x, y)
  tab.pointer_up()
}

test "a card that's let go on any place in the pile removes its wedge, in one undo step" {
  set_time_limit(2m)
  tab = open_saved_wheel(5, whole)
  pile = tab.bounding_box(css(".pile"))
  for place in tab.bounding_boxes(css(".pile button")) {
    drop_d_on(tab, css(".pile"), place.x + 30.0 - pile.x, 50.0)
    expect saved_wheel(tab, 5) == "A' G E B F"
    tab.click("Undo")
    expect saved_wheel(tab, 5) == whole and tab.is_disabled("Undo")
  }
}

test "the only card can be dropped on the pile, where its wedge lies unflipped" {
  tab = open_saved_wheel(1, "B'")
  pick_up(tab, :mouse, css(".axle li"))
  tab.point_at(css(".pile"), 300.0, 50.0)
  tab.pointer_up()
  expect tab.is_visible("The axle is bare. Add wedges from the pile until they total 360°.")
  expect fullness(tab) == "0° of 360°"
  tab.click("Undo")
  expect saved_wheel(tab, 1) == "B'" and tab.is_disabled("Undo")
  tab.click("Redo")
  tab.click("Add B")
  expect saved_wheel(tab, 1) == "B"
}

test "a card that's let go on the street or the big wheel changes nothing" {
  tab = open_saved_wheel(5, whole)
  for (target, x) in [("#street", 800.0), ("#bench", 180.0)] {
    drop_d_on(tab, css(target), x, 150.0)
    expect saved_wheel(tab, 5) == whole and tab.is_disabled("Undo")
    expect not tab.has_text(css(".axle"), "Dropped wedge D")
  }
}

test "a card that's let go just after the last one goes last" {
  tab = open_saved_wheel(5, whole)
  (row, last) = (tab.bounding_box(css(".axle ul")), tab.bounding_box(css(".axle li:last-child")))
  drop_d_on(tab, css(".axle ul"), last.x + last.width + 10.0 - row.x, 70.0)
  expect saved_wheel(tab, 5) == "A' G E B F D" and tab.has_text(css(".axle"), "Dropped wedge D")
}

fn distance(box: BoundingBox, x: F64, y: F64) -> F64 {
  (x - x.clamp(box.x, box.x + box.width)).hypot(y - y.clamp(box.y, box.y + box.height))
}

// The smallest box that holds every card but the lifted one, and the gap that it leaves.
fn round_the_cards(tab: BrowserTab) -> BoundingBox {
  cards = tab.bounding_boxes(css(".axle li:not(.lifted)"))
  (first, last) = (cards[0], cards[cards.size - 1])
  right = cards.map(card => card.x + card.width).max() else panic("there's a card")
  BoundingBox { ..first, width: right - first.x, height: last.y + last.height - first.y }
}

// These are on both sides of each edge that matters, and then anywhere in the window.
fn drop_points(tab: BrowserTab, edit rng: random.Rng) -> List<(F64, F64)> {
  (page, pile) = (tab.bounding_box(css(".page")), tab.bounding_box(css(".pile")))
  edges = [(round_the_cards(tab), 19.0), (round_the_cards(tab), 21.0), (pile, -1.0), (pile, 1.0)]
  near = edges.flat_map(((box, out)) => [
    (box.x - out, box.y + 40.0),
    (box.x + box.width + out, box.y + 40.0),
    (box.x + 200.0, box.y - out),
    (box.x + 200.0, box.y + box.height + out),
  ])

  anywhere = List.filled_by(6, _ => (rng.float() * page.width, rng.float() * page.height))
  (near + anywhere).filter(((x, y)) => distance(page, x, y) == 0.0)
}

test "wherever a card is let go, it's removed over the pile, moved near the cards, or left alone" {
  set_time_limit(2m)
  (width, pointer) = each((1280, Pointer.mouse), (390, Pointer.finger))
  var rng = random.new(width)
  tab = open_saved_wheel(5, whole)

  // The whole page is in this window, so no drag scrolls it.
  tab.resize(width, 1500)
  tab.set_reduced_motion(true)
  tab.set_frame_rate(10)
  for (x, y) in drop_points(tab, edit rng) {
    at = rng.below(6)
    (card, row) = (css(".axle li:nth-child({at + 1})"), tab.bounding_box(css(".axle ul")))
    pick_up(tab, pointer, card)
    for spot in [(100.0, 3.0), (x - row.x, y - row.y)] {
      pointer.move_to(tab, css(".axle ul"), spot)
    }

    var expected = whole.split(' ').list()
    wedge = expected.remove(at)
    gap = tab.count(css(".axle li:not(.lifted):has(~ .sortable-gap)"))
    if distance(tab.bounding_box(css(".pile")), x, y) > 0.0 {
      expected.insert(if distance(round_the_cards(tab), x, y) <= 20.0 { gap } else { at }, wedge)
    }

    pointer.let_go(tab)
    expect saved_wheel(tab, 5) == expected.join(" ") and order(tab).size == expected.size
    if expected.join(" ") != whole { tab.press("ctrl+z") }
    expect saved_wheel(tab, 5) == whole and tab.is_disabled("Undo")
  }
}

test "only the finger that holds a card lets it go" {
  tab = open_saved_wheel(5, whole)
  pick_up(tab, :finger, css(d_card))
  tab.finger_move(css(".axle ul"), 620.0, 70.0)
  tab.finger_down(css(".pile"), 800.0, 50.0, finger: 2)
  tab.finger_up(finger: 2)
  expect saved_wheel(tab, 5) == whole
  tab.finger_up()
  expect saved_wheel(tab, 5) == "A' G E B F D"
}

test "the keys and taps still move a card, and a card that a tap has lifted isn't dropped on the pile" {
  tab = open_saved_wheel(5, whole)
  drop_d_on(tab, css("#street"), 800.0, 150.0)
  tab.press_in("Move wedge D", "space")
  for key in ["right", "space"] { tab.press(key) }
  expect order(tab) == "AGDEBF"
  wait(1s)
  tab.click("Move wedge D")
  tab.click(css(".axle .name", text: "F 50°"))
  expect order(tab) == "AGEBFD"
  wait(1s)
  tab.click("Move wedge D")
  pick_up(tab, :mouse, css(".axle li:first-child"))
  tab.point_at(css(".pile"), 300.0, 50.0)
  tab.pointer_up()
  expect order(tab) == "AGEBFD"
}
