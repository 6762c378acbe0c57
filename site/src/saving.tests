// What's saved, saves that are old or can't be read, full storage, and tabs that share a save.
import test_tabs { css, open_blank_tab, open_tab, wait }
import ./helpers/opening { open_and_build, open_saved }
import ./helpers/playing { add, ask, build_square, roll }
import ./helpers/reading { order, score, tip }
import ./helpers/saves { afresh }
import ./rules/samples { slots_of }

with test_tabs

// This spells out the text that players already have in their browsers.
fn hand_written_attempt(road: Int, wheel: Str) -> Text {
  slots = slots_of(wheel).map(slot => "\{\"id\":{slot.id},\"is_flipped\":{slot.is_flipped}}")
  "[{road},\{\"slots\":[{slots.join(",")}],\"rolls\":2,\"is_won\":false}]"
}

test "a winning wheel that was saved for each road still wins it" {
  set_time_limit(2m)
  wheels = [
    "F' C E D' B", "D E A' C'", "C' F' A E'", "E' D C' G' B", "A' D G E B F", "A E' C D' F' B",
    "E A D B' J' C I'", "G' D A F' H B E' L", "C A' F B D E'", "H' E' D B' I' K J A",
  ]

  attempts = List.filled_by(wheels.size, at => hand_written_attempt(at + 1, wheels[at]))
  tab = open_saved(`{"last_road":1,"attempts":[` + attempts.join(",") + "]}")
  for _ in wheels {
    roll(tab)
    expect score(tab) == "Won in 3 rolls"
    tab.click("Next road")
  }

  expect tab.is_visible("Open Road, mile 3") and tab.count(css(".won")) == 8
}

test "a save from before the wheelwright opens with no tips counted" {
  tab = open_saved(`{"last_road":2,"attempts":[[2,{"slots":[],"rolls":3,"is_won":true}]]}`)
  tab.click(ask)
  expect (tip(tab), score(tab)) == ("Put D first.", "Won in 3 rolls")
}

test "a saved wheel that breaks the rules keeps only what fits" {
  tab = open_blank_tab()
  slots = [0, 0, 77, 2, 4, 1, 5].map(id => "\{\"id\":{id}}").join(",")
  tab.store(:local, "progress", `{"attempts":[[1,{"slots":[` + slots + "]}]]}")
  tab.visit("/")
  expect order(tab) == "ACEB"
}

test "a save that can't be read is reported and kept, and the game starts afresh" {
  text = each("not json", "", `{"last_road":0}`, `{"last_road":2,"attempts":[[2,{"slots":[`)
  tab = open_saved(text)
  expect tab.is_visible(afresh) and tab.is_visible("Four Arches") and order(tab) == ""
  expect tab.stored(:local, "progress") == text
  add(tab, "A")
  wait(1m)
  expect tab.is_visible(afresh)
  tab.reload()
  expect order(tab) == "A" and not tab.is_visible(afresh)
  expect tab.stored(:local, "progress.unread") == text
}

test "a first visit, or a save that can be read, isn't reported" {
  tab = open_tab("/")
  expect not tab.is_visible(afresh)
  add(tab, "A")
  tab.store(:local, "muted", "not json")
  tab.reload()
  expect order(tab) == "A" and not tab.is_visible(afresh)
}

test "two tabs share their wheels, and each keeps its own road" {
  (first, second) = (open_tab("/"), open_tab("/"))
  add(first, "A")
  add(second, "B")
  expect order(first) == "AB" and first.is_disabled("Undo")
  second.click("Road 2")
  add(second, "C")
  add(first, "D")
  expect (order(first), order(second)) == ("ABD", "C")
}

test "a tab that missed another's win doesn't erase it" {
  tab = open_tab("/")
  tab.store(:local, "progress", `{"attempts":[[2,{"is_won":true}]]}`, is_heard: false)
  add(tab, "A")
  tab.reload()
  expect tab.is_visible("Road 2 won") and order(tab) == "A"
}

test "a tab that missed another's wheel shows it, and doesn't save over it" {
  tab = open_tab("/")
  add(tab, "A")
  tab.store(
    :local,
    "progress",
    `{"attempts":[` + hand_written_attempt(1, "C D E") + "]}",
    is_heard: false,
  )
  add(tab, "B")
  expect order(tab) == "CDE" and tab.is_disabled("Undo")
  expect not tab.screen().contains("the gap is only")
  add(tab, "B")
  tab.reload()
  expect order(tab) == "CDEB"
  tab.click("Remove B")
  add(tab, "AF")
  expect tab.screen().contains("the gap is only")
}

test "the game can be won while storage is full" {
  tab = open_tab("/")
  tab.set_storage_full(true)
  build_square(tab)
  roll(tab)
  expect score(tab) == "Won in 1 roll"
}

test "tips are given and counted while storage is full" {
  tab = open_and_build(2, "D E")
  tab.set_storage_full(true)
  for _ in 0..2 {
    tab.press("w")
    tab.press_in("Do it", "enter")
  }

  roll(tab)
  expect score(tab) == "Won in 1 roll, with 2 tips"
}
