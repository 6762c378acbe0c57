// Undo and Redo, and how long their steps last. A drag's or a tip's one step is tested with it.
import test_tabs { open_tab }
import ./helpers/playing { add, roll }
import ./helpers/reading { fullness, order }

with test_tabs

test "removing and clearing can be undone and redone" {
  tab = open_tab("/")
  expect tab.is_disabled("Undo") and tab.is_disabled("Clear")
  add(tab, "ABC")
  tab.click("Remove B")
  expect order(tab) == "AC" and tab.is_enabled("Add B")
  tab.click("Clear")
  expect fullness(tab) == "0° of 360°"
  tab.click("Undo")
  tab.click("Undo")
  expect order(tab) == "ABC"
  tab.click("Redo")
  expect order(tab) == "AC"
}

test "a cleared wheel can still be brought back after another tab has looked at a road" {
  (first, second) = (open_tab("/"), open_tab("/"))
  add(first, "ABC")
  first.click("Clear")
  second.click("Road 2")
  expect first.is_enabled("Undo")
  first.click("Undo")
  expect order(first) == "ABC"
}

type Detour = looks_away | builds_elsewhere | rolls_here

test "undo and redo outlast whatever leaves their wheel alone, in this tab or another" {
  set_time_limit(2m)
  tabs = [open_tab("/"), open_tab("/")]
  (tab, wanderer) = (tabs[0], tabs[each(0, 1)])
  add(tab, "ACEF")
  tab.click("Clear")
  tab.click("Undo")
  match each(Detour.all) {
    :looks_away => wanderer.click("Road 2")
    :builds_elsewhere => {
      wanderer.click("Road 2")
      add(wanderer, "B")
    }
    :rolls_here => roll(wanderer)
  }

  wanderer.click("Road 1")
  expect tab.is_enabled("Undo") and tab.is_enabled("Redo")
  tab.click("Redo")
  expect order(tab) == ""
  for _ in 0..2 { tab.click("Undo") }
  expect order(tab) == "ACE"
}
