// Where a wedge goes when it's dragged from the pile or on the big wheel.
import random
import test_tabs { BrowserTab, css, open_tab, wait }
import ./helpers/opening { open_and_build, open_on_road, open_saved_wheel }
import ./helpers/pixels { bench_color }
import ./helpers/playing { add }
import ./helpers/pointing { Pointer, hold_and_turn, on_bench, point_at_bench }
import ./helpers/reading { order }
import ./helpers/saves { saved_wheel }
import ./paint/colors
import ./rules/routes { route }
import ./words { letter }

with test_tabs

test "a drag round the axle shows where the wedge will go, and moves it in one step unflipped" {
  tab = open_tab("/")
  add(tab, "BAC")
  hold_and_turn(tab, [20.0, 110.0, 200.0])
  expect order(tab) == "BAC" and bench_color(tab, 20.0, 550.0) == colors.of_wedge(0)
  tab.pointer_up()
  expect order(tab) == "ACB" and bench_color(tab, 221.0, 520.0) == colors.of_wedge(1)
  tab.click("Undo")
  expect order(tab) == "BAC"
}

test "wedges can be dragged from the pile, and back to it" {
  tab = open_tab("/")
  add(tab, "AC")
  tab.hover("Add B")
  tab.pointer_down()
  point_at_bench(tab, 110.0)
  tab.pointer_up()
  expect order(tab) == "ABC"
  tab.drag("Add E", css(".axle h2"))
  expect order(tab) == "ABCE"
  hold_and_turn(tab, [45.0])
  tab.point_at(css(".pile"), 200.0, 50.0)
  tab.pointer_up()
  expect order(tab) == "BCE"
}

test "a wedge from the pile goes last, even if it's dropped on the first card" {
  tab = open_saved_wheel(5, "A' D")
  tab.drag("Add G", css(".axle li:first-child"))
  expect saved_wheel(tab, 5) == "A' D G"
}

test "a wedge from the big wheel that's let go on a card stays where it was, with no undo step" {
  tab = open_saved_wheel(5, "A' D G E B F")
  hold_and_turn(tab, [90.0, 170.0, 250.0])
  tab.point_at(css(".axle li:last-child"), 30.0, 70.0)
  expect tab.count(css(".held")) == 1
  tab.pointer_up()
  expect saved_wheel(tab, 5) == "A' D G E B F" and tab.is_disabled("Undo")
}

test "a wedge from the pile that's too wide is refused at its drop, with no undo step" {
  tab = open_saved_wheel(1, "A B C E")
  tab.hover("Add F")
  tab.pointer_down()
  point_at_bench(tab, 100.0)
  tab.pointer_up()
  expect tab.is_visible("Wedge F spans 90°, and the gap is only 45°.")
  expect saved_wheel(tab, 1) == "A B C E" and tab.is_disabled("Undo")
}

test "a swipe that begins on a wedge of the big wheel drags it, and doesn't scroll" {
  tab = open_saved_wheel(5, "A' D G E B F", has_touch: true)
  tab.resize(390, 844)
  (x, y) = on_bench(tab, 90.0)
  tab.finger_down(css("#bench"), x, y)
  before = tab.bounding_box(css("#street"))
  tab.finger_move(css("#bench"), x + 100.0, y + 100.0)
  expect tab.bounding_box(css("#street")) == before
  tab.finger_up()
  expect saved_wheel(tab, 5) == "A' G E B F"
}

test "a wedge that's tried on the wheel and put back in its place stays in the pile" {
  tab = open_tab("/")
  tab.hover("Add B")
  tab.pointer_down()
  point_at_bench(tab, 110.0)
  tab.point_at("Add B", 20.0, 20.0)
  tab.pointer_up()
  expect order(tab) == ""

  // The keyboard sends a click with no press, and that drag mustn't swallow it.
  tab.press_in("Add B", "enter")
  expect order(tab) == "B"
}

test "a wedge's empty place in the pile can't be dragged or held, wherever that ends" {
  set_time_limit(2m)
  tab = open_saved_wheel(1, "A C E")
  for (target, x, y) in [("#street", 50.0, 50.0), ("#bench", 100.0, 100.0), (".pile", 40.0, 60.0)] {
    tab.point_at(css(".pile"), 20.0, 20.0)
    tab.pointer_down()
    tab.point_at(css(target), x, y)
    tab.pointer_up()
    expect saved_wheel(tab, 1) == "A C E"
  }

  tab.finger_down(css(".pile"), 20.0, 20.0)
  wait(1s)
  tab.finger_up()
  expect saved_wheel(tab, 1) == "A C E"
}

// D covers 0° to 110°, E to 180°, A to 240° and C to 360°.
const ramps = "D E A' C'"

// The pointer goes by way of the far side, or of a corner that's off the dial, so it's never a
// click.
fn drag_round(tab: BrowserTab, pointer: Pointer, from: F64, to: F64, leaves_dial: Bool = false) {
  detour = if leaves_dial { (2.0, 2.0) } else { on_bench(tab, from + 180.0) }
  pointer.drag(tab, css("#bench"), [on_bench(tab, from), detour, on_bench(tab, to)])
}

test "a nudge near a wedge's edge leaves the wheel as it was, with no undo step" {
  set_time_limit(2m)
  (from, to) = each((250.0, 258.0), (105.0, 97.0), (350.0, 10.0))
  tab = open_and_build(2, ramps)
  tab.reload()
  saved = tab.stored(:local, "progress")
  hold_and_turn(tab, [from, to])
  expect tab.count(css(".held")) == 1
  tab.pointer_up()
  expect order(tab) == "DEAC"
  expect tab.stored(:local, "progress") == saved and tab.is_disabled("Undo")
}

test "a wedge that's dragged its neighbor's width passes it, wherever it was grabbed" {
  set_time_limit(2m)
  from = each(10.0, 100.0)
  tab = open_and_build(2, ramps)
  saved = tab.stored(:local, "progress")
  hold_and_turn(tab, [from, from + 70.0])
  expect order(tab) == "DEAC"
  expect bench_color(tab, 10.0, 340.0) == colors.of_wedge(4)
  expect bench_color(tab, 170.0, 340.0) == colors.of_wedge(3)
  tab.pointer_up()
  expect order(tab) == "EDAC"
  tab.click("Undo")
  expect tab.stored(:local, "progress") == saved
}

test "the last wedge comes first once its middle is well past the arrow" {
  tab = open_and_build(2, ramps)
  hold_and_turn(tab, [245.0, 355.0])
  tab.pointer_up()
  expect order(tab) == "CDEA"
}

test "a wedge that leaves the dial and comes back is still held by the same point" {
  tab = open_and_build(2, ramps)
  hold_and_turn(tab, [250.0])
  tab.point_at(css(".pile"), 200.0, 50.0)
  expect bench_color(tab, 300.0, 340.0) != colors.of_wedge(2)
  point_at_bench(tab, 258.0)
  expect bench_color(tab, 250.0, 340.0) == colors.of_wedge(2)
  tab.pointer_up()
  expect order(tab) == "DEAC"
}

test "a wedge that's dragged just half way past its neighbor keeps its place, by mouse or finger" {
  set_time_limit(2m)
  pointer = each(Pointer.all)
  tab = open_and_build(2, ramps)
  for (from, to, expected) in [(10.0, 45.0, "DEAC"), (250.0, 220.0, "DEAC"), (10.0, 46.0, "EDAC")] {
    drag_round(tab, pointer, from, to)
    expect order(tab) == expected
  }
}

test "a second finger doesn't shift the first one's hold" {
  tab = open_and_build(2, ramps)
  (bench, other) = (css("#bench"), on_bench(tab, 350.0))
  (from, to) = (on_bench(tab, 250.0), on_bench(tab, 258.0))
  tab.finger_down(bench, from.0, from.1)
  tab.finger_down(bench, other.0, other.1, finger: 2)
  tab.finger_move(bench, to.0, to.1)
  tab.finger_up()
  tab.finger_up(finger: 2)
  expect order(tab) == "DEAC"
}

test "a wedge still follows the grabbed point if Undo takes it off or moves it in mid-drag" {
  set_time_limit(2m)
  tab = open_tab("/")
  add(tab, "ABC")
  if each(true, false) {
    hold_and_turn(tab, [140.0, 150.0])
    tab.press("ctrl+z")
    expect order(tab) == "AB"
    point_at_bench(tab, 145.0)
    tab.pointer_up()
    expect order(tab) == "ABC"
  } else {
    drag_round(tab, :mouse, 140.0, 5.0)
    hold_and_turn(tab, [85.0, 75.0])
    tab.press("ctrl+z")
    expect order(tab) == "ABC"
    point_at_bench(tab, 80.0)
    tab.pointer_up()
    expect order(tab) == "CAB"
  }
}

// A card reads "D 110°".
fn cards(tab: BrowserTab) -> List<Text> { tab.texts(css(".axle .name")) }

fn width(card: Str) -> F64 {
  card[2..].strip_suffix("°")?.to_float() else panic("a card has its wedge's span")
}

// A slow model, from the rule's words. It tries the grabbed card in every place, its own first.
fn after_turning(before: [Text], from: F64, turn: F64) -> List<Text> {
  own = List.filled_by(before.size, at => before[..at + 1].sum(width)).find_where(end => from < end)
    else return before
  goal = before[..own].sum(width) + width(before[own]) / 2.0 + turn
  var others: List<Text> = before
  card = others.remove(own)
  var best = own, least = 360.0
  for place in [own] + List.filled_by(before.size, at => at) {
    apart = (others[..place].sum(width) + width(card) / 2.0 - goal).abs() % 360.0
    if min(apart, 360.0 - apart) < least { (best, least) = (place, min(apart, 360.0 - apart)) }
  }

  others.insert(best, card)
  others
}

// A page is slow to open, so each one gets many drags, which are drawn from its road's number.
test "a wedge goes as far round as the pointer, wherever it's grabbed" {
  set_time_limit(2m)
  road = each(1..=10)
  var rng = random.new(road)
  tab = open_on_road(road)
  add(tab, route(road).puzzle.answer.slots.map(slot => letter(slot.id)).join(""))
  for count in 0..12 {
    if count == 8 { tab.click("Remove {Char(order(tab)[0])}") }
    is_nudge = count % 2 == 0
    turn = F64(if is_nudge { rng.below(21) - 10 } else { rng.below(360) })

    // This is a degree's middle, so that it's never on the line between two wedges.
    from = F64(rng.below(360)) + 0.5
    before = cards(tab)
    leaves_dial = rng.below(2) == 0
    pointer: Pointer = if rng.below(2) == 0 { :finger } else { :mouse }
    drag_round(tab, pointer, from, from + turn, leaves_dial: leaves_dial)
    expect cards(tab) == after_turning(before, from, turn)
    if is_nudge { expect cards(tab) == before }
  }
}
