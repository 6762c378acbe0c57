// The page as a whole: a first game, the help and its keys, the tooltips, and random play.
import test_tabs { css, open_tab, role, wait }
import ./helpers/playing { add, ask, roll }
import ./helpers/reading { order, score, tip, verdict }

with test_tabs

test "a first game goes as README.md shows it" {
  tab = open_tab("/")
  add(tab, "CBDEF")
  roll(tab)
  expect verdict(tab)
    == "1 jolt in the first turn, up to 177 mm off level. Pick one to see its cause."
  tab.click(css(".jolts button"))
  expect verdict(tab) == "Jolt 1: the rim from 133° to 135°, on wedge B, props the cart up."
  tab.click(ask)
  expect tip(tab) == "Flip B."
  tab.click("Do it")
  roll(tab)
  expect verdict(tab) == "Perfectly level! The axle stayed within 1 mm."
  expect score(tab) == "Won in 2 rolls, with 1 tip"
}

test "the keys that the help lists roll, undo and redo" {
  tab = open_tab("/")
  tab.click("How to play")
  expect tab.has_text(role(:dialog), "Roll, or skip to the finish")
  tab.click("Got it")
  add(tab, "ACE")
  tab.press("r")
  add(tab, "F")
  expect verdict(tab) == "The wheel is whole. Roll it!"
  tab.press("ctrl+z")
  expect order(tab) == "ACE"
  tab.press("ctrl+shift+z")
  tab.press("r")
  expect verdict(tab) == "Rolling…"
}

test "the keyboard can find out what the chalk hint is" {
  tab = open_tab("/")
  tab.focus("How to play")
  for _ in 0..2 { tab.press("tab") }
  wait(1s)
  expect tab.is_focused("Chalk hint")
  expect tab.texts(role(:tooltip)) == ["Draw the road that each of your wedges would need"]
}

test "every tooltip is on a control that can have the focus, or round one that has its own" {
  tab = open_tab("/")
  add(tab, "ACEF")
  roll(tab)
  expect tab.count(css("[data-tip]")) > 0
  expect tab.count(css("[data-tip]:not(button, input, :has([data-tip]))")) == 0
}

test "random play doesn't break the page" {
  set_time_limit(2m)
  tab = open_tab("/")
  tab.set_frame_rate(4)
  add(tab, "ACEF")
  tab.click("Roll")
  tab.run_random_steps(80)
}
