import test_tabs { open_tab, role }
import ./playing { add, order, verdict }

with test_tabs

test "the keys that the help lists roll, undo and redo" {
  tab = open_tab("/")
  tab.click("How to play")
  expect tab.has_text(role(:dialog), "Roll, or skip to the finish")
  tab.click("Got it")
  add(tab, "ACE")
  tab.press("r")
  add(tab, "F")
  expect verdict(tab) == "The wheel is whole. Roll it!"
  tab.press("ctrl+z")
  expect order(tab) == "ACE"
  tab.press("ctrl+shift+z")
  tab.press("r")
  expect verdict(tab) == "Rolling…"
}

test "muting is remembered" {
  tab = open_tab("/")
  tab.click("Mute")
  tab.reload()
  expect tab.is_visible("Unmute")
}

test "random play doesn't break the page" {
  set_time_limit(2m)
  tab = open_tab("/")
  tab.set_frame_rate(4)
  add(tab, "ACEF")
  tab.click("Roll")
  tab.run_random_steps(80)
}
