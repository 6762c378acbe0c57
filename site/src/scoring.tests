// What counts as a roll, a tip and a win. A ride that's called off counts for nothing.
import test_tabs { css, open_tab, wait }
import ./helpers/opening { open_and_build, open_build_and_roll, open_on_road }
import ./helpers/playing { add, ask, build, build_square, roll }
import ./helpers/reading { order, score, ticks, tip, verdict }
import ./helpers/saves { saved_wheel }

with test_tabs

test "a win is counted once, leads to the next road and outlasts a reload" {
  tab = open_tab("/")
  add(tab, "CBDEF")
  roll(tab)
  expect not tab.is_visible("Next road")
  tab.click("Flip B")
  roll(tab)
  roll(tab)
  tab.click("Next road")
  tab.reload()
  expect tab.is_visible("The Ramps")
  tab.click("Road 1 won")
  expect score(tab) == "Won in 2 rolls"
  expect order(tab) == "CBDEF"
}

test "a road isn't won until the cart reaches the flag" {
  tab = open_tab("/")
  tab.set_frame_rate(4)
  build_square(tab)
  tab.click("Roll")

  // The ride takes 5.5 seconds.
  wait(5s)
  expect verdict(tab) == "Rolling…" and tab.count(css(".won, .score, .win")) == 0
  tab.reload()
  expect tab.count(css(".won, .score")) == 0
  tab.click("Roll")
  wait(10s)
  expect tab.count(css(".won, .score, .win")) == 3 and score(tab) == "Won in 1 roll"
}

test "a lost ride is counted once, however often it's replayed" {
  tab = open_tab("/")
  add(tab, "CBDEF")
  roll(tab)
  for step in ["0", "720", "300", "720"] { tab.type("Replay", step) }
  tab.click("Flip B")
  roll(tab)
  expect score(tab) == "Won in 2 rolls"
}

test "changing the wheel in mid-roll calls the ride off, even if the change is undone" {
  tab = open_tab("/")
  tab.set_frame_rate(5)
  build_square(tab)
  tab.click("Roll")
  wait(1s)
  tab.click("Flip B")
  wait(1s)
  tab.click("Undo")
  wait(8s)
  expect verdict(tab) == "The wheel is whole. Roll it!"
}

test "a ride and its undo steps don't follow the player to another road" {
  tab = open_tab("/")
  tab.set_frame_rate(4)
  build_square(tab)
  tab.click("Roll")
  tab.click("Road 2")
  wait(8s)
  expect order(tab) == "" and tab.is_disabled("Undo")
  expect tab.count(css(".won")) == 0
  tab.click("Road 1")
  expect verdict(tab) == "The wheel is whole. Roll it!"
}

test "a ride is called off when another tab takes a wedge from its wheel" {
  (first, second) = (open_tab("/"), open_tab("/"))
  first.set_frame_rate(4)
  build_square(first)
  first.click("Roll")
  second.click("Remove C")
  wait(8s)
  expect verdict(first) == "The wheel needs 90° more before it can roll."
  expect first.count(css(".won")) == 0
}

test "rides in three tabs at once each count for their own road" {
  set_time_limit(2m)
  tabs = [open_tab("/"), open_tab("/"), open_tab("/")]
  for at, wheel in ["F' C E D' B", "D B A' C", "C' F' A E'"] {
    tabs[at].set_frame_rate(4)
    tabs[at].click("Road {at + 1}")
    build(tabs[at], wheel)
  }

  for tab in tabs { tab.click("Roll") }
  expect tabs.all(tab => verdict(tab) == "Rolling…")
  wait(8s)
  for tab in tabs {
    expect tab.is_visible("Road 1 won") and tab.is_visible("Road 3 won")
    expect tab.count(css(".won")) == 2
  }
}

test "one tip mends a wheel with one wrong wedge, and a tip after the win is free" {
  set_time_limit(2m)
  tab = open_build_and_roll(8, "J' D A F' H B E' L")
  tab.click(ask)
  expect (tip(tab), ticks(tab), saved_wheel(tab, 8)) == ("Put G first.", "", "J' D A F' H B E' L")
  tab.click("Do it")
  expect saved_wheel(tab, 8) == "G D A F' H B E' L" and tab.count(css(".won, .score")) == 0
  roll(tab)
  expect score(tab) == "Won in 2 rolls, with 1 tip"
  tab.click(ask)
  expect (tip(tab), ticks(tab)) == ("This wheel is sound. Roll it!", "GDAFHBEL")
    and not tab.is_visible("Do it")
  expect score(tab) == "Won in 2 rolls, with 1 tip"
  tab.reload()
  expect score(tab) == "Won in 2 rolls, with 1 tip"
}

test "tips build a whole wheel from a bare axle, and their count outlasts a reload" {
  tab = open_on_road(2)
  for said in ["Put D first.", "Put E after D.", "Put A after E, and flip it.", "Put C after A."] {
    tab.click(ask)
    expect tip(tab) == said
    tab.click("Do it")
  }

  expect saved_wheel(tab, 2) == "D E A' C"
  tab.reload()
  roll(tab)
  expect score(tab) == "Won in 1 roll, with 4 tips"
}

test "a tip that isn't followed counts once, and neither Undo nor Clear takes it back" {
  set_time_limit(2m)
  tab = open_and_build(2, "D A' E C")
  for _ in 0..2 { tab.press("w") }
  expect (tip(tab), ticks(tab)) == ("Put E after D.", "D")
  for road in ["Road 1", "Road 2"] { tab.click(road) }
  expect tip(tab) == ""
  tab.click(ask)
  open_tab("/").click("Remove C")
  expect (tip(tab), ticks(tab)) == ("", "") and not tab.is_visible("Do it")
  for button in ["Clear", "Undo", "Clear", "Chalk hint"] { tab.click(button) }
  build(tab, "D E A' C")
  roll(tab)
  expect score(tab) == "Won in 1 roll, with 2 tips"
}

test "tabs that ask at once each count, and one's Do it clears the others' tips" {
  set_time_limit(2m)
  tabs = [open_and_build(2, "D E A'"), open_tab("/"), open_tab("/")]
  for tab in tabs { tab.press("w") }
  expect tabs.all(tab => tip(tab) == "Put C after A.")
  tabs[1].click("Do it")
  expect tabs.all(tab => (order(tab), tip(tab)) == ("DEAC", ""))
  roll(tabs[2])
  expect tabs.all(tab => score(tab) == "Won in 1 roll, with 3 tips")
}
