// Going from one road to another, which changes no wheel, win or score.
import test_tabs { BrowserTab, open_blank_tab, wait }
import ./helpers/opening { open_build_and_roll, open_on_road, open_saved }
import ./helpers/playing { add, build, roll }
import ./helpers/pointing { hold_and_turn }
import ./helpers/reading { order, score, title, verdict }
import ./helpers/saves { saved_attempt }
import ./rules/progress { Attempt }

with test_tabs

const first_mile = "C A' F B D E'"
const second_mile = "H' E' D B' I' K J A"

test "the open road follows the festival, and its tab goes to the first mile that isn't won" {
  tab = open_blank_tab()
  won = `[[8,{"is_won":true}],[9,{"is_won":true}]]`
  tab.store(:local, "progress", `{"last_road":8,"attempts":` + won + "}")
  tab.visit("/")
  tab.click("Next road")
  expect tab.is_visible("Open Road, mile 1")
  tab.click("Road 1")
  tab.click("Open road")
  expect tab.is_visible("Open Road, mile 2")
}

test "Previous mile goes back to that mile's wheel and score, but not into the festival" {
  tab = open_on_road(8)
  expect not tab.is_visible("Previous mile")
  tab.click("Open road")
  expect tab.is_disabled("Previous mile")
  build(tab, first_mile)
  roll(tab)
  tab.click("Next road")
  add(tab, "A")
  tab.click("Previous mile")
  expect title(tab) == "Open Road, mile 1" and order(tab) == "CAFBDE"
  expect score(tab) == "Won in 1 roll" and tab.is_disabled("Previous mile")
  tab.reload()
  expect title(tab) == "Open Road, mile 1"
  tab.click("Next road")
  expect title(tab) == "Open Road, mile 2" and order(tab) == "A"
}

test "the keyboard goes back a mile at a time, and still works once it's at the first" {
  tab = open_on_road(11)
  tab.focus("How to play")
  for _ in 0..2 { tab.press("tab") }
  expect tab.is_focused("Previous mile")
  tab.press("enter")
  expect title(tab) == "Open Road, mile 2"
  tab.press("space")
  expect title(tab) == "Open Road, mile 1"
  tab.press("tab")
  expect tab.is_focused("Chalk hint")
}

test "the shortcuts are heard after Previous mile has disabled itself" {
  tab = open_build_and_roll(9, first_mile)
  tab.click("Next road")
  tab.press_in("Previous mile", "enter")
  tab.press("r")
  expect verdict(tab) == "Rolling…"
}

test "each click of a double click on Next road goes on one road" {
  tab = open_saved(`{"attempts":[[1,{"rolls":1,"is_won":true}],[2,{"rolls":1,"is_won":true}]]}`)
  tab.double_click("Next road")
  expect title(tab) == "Clover Dips"
}

fn saved_attempts(tab: BrowserTab) -> List<Attempt> {
  List.filled_by(12, at => saved_attempt(tab, at + 1))
}

type Doing = nothing | rolling | dragging

test "no way of changing road changes a wheel, a win or a count of rolls, whatever it interrupts" {
  set_time_limit(2m)
  (doing, way) = (each(Doing.all), each("Previous mile", "Next road", "Road 1"))
  tab = open_on_road(9)
  tab.set_frame_rate(2)
  build(tab, first_mile)
  roll(tab)
  tab.click("Next road")
  build(tab, second_mile)
  if way == "Next road" { roll(tab) }
  before = saved_attempts(tab)
  match doing {
    :nothing => {}
    :rolling => tab.click("Roll")
    :dragging => hold_and_turn(tab, [10.0, 200.0])
  }

  tab.press_in(way, "enter")
  if doing == :dragging { tab.pointer_up() }
  if doing == :rolling { wait(8s) }
  expect title(tab) != "Open Road, mile 2"
  expect saved_attempts(tab) == before and before[8].is_won and before[9].slots.size == 8
}
