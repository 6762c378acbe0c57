// A press or a drag changes nothing if it's called off by Escape, by the browser or by a change of
// road, wherever it began.
import test_tabs { BrowserTab, css, open_tab }
import ./helpers/opening { open_on_road, open_saved_wheel }
import ./helpers/pixels { bench_color }
import ./helpers/playing { add }
import ./helpers/pointing { Pointer, hold_and_turn, on_bench, pick_up, point_at_bench }
import ./helpers/reading { order }
import ./helpers/saves { saved_wheel }
import ./paint/colors

with test_tabs

test "a drag that's interrupted changes nothing" {
  tab = open_tab("/")
  add(tab, "BAC")
  Pointer.finger.press(tab, css("#bench"), on_bench(tab, 20.0))
  Pointer.finger.move_to(tab, css("#bench"), on_bench(tab, 200.0))
  expect tab.count(css(".held")) == 1
  tab.cancel_touch()
  expect order(tab) == "BAC" and tab.count(css(".held")) == 0

  hold_and_turn(tab, [180.0, 20.0])
  tab.press("escape")
  tab.pointer_up()
  expect order(tab) == "BAC" and bench_color(tab, 41.0, 520.0) == colors.of_wedge(1)
}

test "a card's drag that's called off over the pile removes nothing" {
  tab = open_saved_wheel(5, "A' D G E B F")
  pick_up(tab, :finger, css(".axle li:nth-child(2)"))
  tab.finger_move(css(".pile"), 300.0, 50.0)
  if each(true, false) {
    tab.press("escape")
    tab.finger_up()
  } else {
    tab.cancel_touch()
  }

  expect saved_wheel(tab, 5) == "A' D G E B F"
}

test "a wedge that's in hand doesn't go with the player to another road" {
  tab = open_tab("/")
  add(tab, "BAC")
  hold_and_turn(tab, [20.0, 200.0])
  tab.press_in("Road 1", "right")
  tab.pointer_up()
  expect tab.is_visible("The Ramps") and order(tab) == ""
  tab.click("Road 1")
  expect order(tab) == "BAC"
}

test "a wedge that's pressed but not yet lifted doesn't go to a road that has no such wedge" {
  tab = open_on_road(8)
  tab.hover("Add L")
  tab.pointer_down()
  tab.press_in("Road 8", "home")
  point_at_bench(tab, 100.0)
  tab.pointer_up()
  expect tab.is_visible("Four Arches") and order(tab) == ""
}

type Start = pile | bench | card
type Motion = stays_put | moves_first | moves_later

// The wheel is B, A and C.
fn point_at_start(tab: BrowserTab, start: Start) {
  match start {
    :pile => tab.point_at("Add D", 20.0, 20.0)
    :bench => point_at_bench(tab, 20.0)
    :card => tab.point_at(css(".axle ul"), 25.0, 15.0)
  }
}

// This goes to the end of the row of cards, or round the bench.
fn move_on(tab: BrowserTab, start: Start) {
  for x in [200.0, 400.0] {
    if start == :card {
      tab.point_at(css(".axle ul"), x, 50.0)
    } else {
      point_at_bench(tab, x / 2.0)
    }
  }
}

test "no press outlives its road, wherever it began and however far it had got" {
  set_time_limit(2m)
  (start, motion) = (each(Start.all), each(Motion.all))
  tab = open_on_road(2)
  add(tab, "BAC")
  tab.click("Road 1")
  add(tab, "BAC")
  point_at_start(tab, start)
  tab.pointer_down()
  if motion == :moves_first { move_on(tab, start) }
  tab.press_in("Road 1", "right")
  expect tab.is_visible("The Ramps")
  saved = tab.stored(:local, "progress")
  if motion == :moves_later { move_on(tab, start) }
  tab.pointer_up()
  expect tab.stored(:local, "progress") == saved and tab.count(css(".held")) == 0
}

test "no drag that's called off changes the wheel, wherever it began and ends" {
  set_time_limit(2m)
  (start, ends_at_start) = (each(Start.all), each(true, false))
  tab = open_tab("/")
  add(tab, "BAC")
  saved = tab.stored(:local, "progress")
  point_at_start(tab, start)
  tab.pointer_down()
  move_on(tab, start)
  tab.press("escape")
  if ends_at_start { point_at_start(tab, start) }
  tab.pointer_up()
  expect tab.stored(:local, "progress") == saved

  // The next click counts again.
  tab.click("Add E")
  expect order(tab) == "BACE"
}
