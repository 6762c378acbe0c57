// Asking the wheelwright, what the tip says, when it goes, and Do it. Counting tips is in
// scoring.tests, and which tip is right is in rules/tips.tests.
import test_tabs { BoundingBox, BrowserTab, css, open_tab, role, wait }
import ./helpers/opening { open_and_build, open_build_and_roll, open_on_road }
import ./helpers/playing { ask, build, roll }
import ./helpers/reading { blamed, order, score, ticks, tip, verdict }
import ./helpers/saves { saved_attempt, saved_wheel }

with test_tabs

const sound = "This wheel is sound. Roll it!"

test "a tip ticks the good run, and changes nothing" {
  (road, wheel, said, ticked) = each(
    (8, "G D A F H B E' L", "Flip F.", "GDA"),
    (8, "G D A F' B I E' L", "Put H after F.", "GDAF"),
    (5, "D G E B F A'", "Right wheel, wrong start. Begin at A.", ""),
    (1, "C B' D", "Put E after D.", "CBD"),
    (10, "H' C' D B' I' K J A", sound, "HCDBIKJA"),
  )

  tab = open_and_build(road, wheel)
  (cards, before) = (order(tab), verdict(tab))
  expect (tip(tab), ticks(tab)) == ("", "")
  tab.click(ask)
  expect (tip(tab), ticks(tab)) == (said, ticked)
  expect (order(tab), verdict(tab)) == (cards, before) and tab.is_disabled(ask)
  expect tab.is_visible("Do it") == (said != sound)
}

test "a ticked card shows no blame, and the others keep theirs" {
  tab = open_build_and_roll(2, "D B A' C")
  expect blamed(tab) == "DBAC"
  tab.click(ask)
  expect (ticks(tab), blamed(tab)) == ("D", "BAC")
}

type Event = roll | instant_roll | reload | other_road | flip | clear | other_tab | tab_behind

test "a tip goes at a roll, a reload or a change of road or wheel, and doesn't come back" {
  set_time_limit(2m)
  tab = open_and_build(2, "D A' E C")
  tab.press("w")
  expect (tip(tab), ticks(tab)) == ("Put E after D.", "D")
  match each(Event.all) {
    :roll => roll(tab)
    :instant_roll => {
      tab.set_reduced_motion(true)
      tab.click("Roll")
    }
    :reload => tab.reload()
    :other_road => for road in ["Road 1", "Road 2"] { tab.click(road) }
    :flip => for _ in 0..2 { tab.click("Flip C") }
    :clear => for button in ["Clear", "Undo"] { tab.click(button) }
    :other_tab => remove_and_put_back(open_tab("/"))
    :tab_behind => {
      tab.hide()
      remove_and_put_back(open_tab("/"))
      tab.show()
    }
  }

  expect (order(tab), tip(tab), ticks(tab)) == ("DAEC", "", "") and tab.is_enabled(ask)
  expect not tab.is_visible("Do it")
}

fn remove_and_put_back(tab: BrowserTab) {
  tab.click("Remove C")
  tab.click("Undo")
}

test "a tip stays through whatever leaves its wheel alone" {
  (tab, other) = (open_and_build(2, "D A' E C"), open_tab("/"))
  roll(tab)
  tab.click(ask)
  tab.type("Replay", "100")
  tab.click("Chalk hint")
  tab.click("Add B")
  other.click(ask)
  other.click("Road 1")
  build(other, "A")
  expect (tip(tab), ticks(tab)) == ("Put E after D.", "D")
}

test "nobody can ask while the cart rolls, nor by a key that's been held since then" {
  tab = open_and_build(2, "D A' E C")
  tab.set_frame_rate(4)
  tab.click("Roll")
  tab.key_down("w")
  expect tab.is_disabled(ask) and tip(tab) == ""
  wait(8s)
  tab.key_repeat("w")
  tab.key_up("w")
  expect tab.is_enabled(ask) and tip(tab) == ""
}

test "How to play explains it and lists the key, which does nothing behind it" {
  tab = open_tab("/")
  tab.click("How to play")
  expect tab.has_text(css(".help ol"), "Do it makes that change for you.")
  expect tab.has_text(css(".help dl"), ask)
  tab.press("w")
  tab.click("Got it")
  expect tab.count(role(:dialog)) == 0 and tip(tab) == ""
}

test "Do it makes just that change, doesn't roll, and is one undo step" {
  (road, before, after) = each(
    (8, "G D A F H B E' L", "G D A F' H B E' L"),
    (8, "G D A F' B I E' L", "G D A F' H E' L"),
    (5, "D G E B F A'", "A' D G E B F"),
  )

  tab = open_and_build(road, before)
  tab.click(ask)
  tab.click("Do it")
  expect saved_wheel(tab, road) == after and order(tab) == after.replace("'", "").replace(" ", "")
  expect (tip(tab), ticks(tab)) == ("", "") and not tab.is_visible("Skip")
  tab.click("Undo")
  expect (saved_wheel(tab, road), tip(tab)) == (before, "")
}

test "the tips lead to a true wheel that isn't the one that the road was derived from" {
  tab = open_and_build(1, "A C E F")
  for (said, wheel) in [
    ("Put B first, and flip it.", "B' C E F"),
    ("Put D after B.", "B' D C E F"),
  ] {
    tab.click(ask)
    expect tip(tab) == said
    tab.click("Do it")
    expect saved_wheel(tab, 1) == wheel
  }

  roll(tab)
  expect tab.is_visible("Road 1 won")
}

test "a tab that missed another's wheel doesn't do its tip to that wheel" {
  tab = open_and_build(2, "D A' E C")
  tab.click(ask)
  tab.store(:local, "progress", `{"attempts":[[2,{"slots":[{"id":1}]}]]}`, is_heard: false)
  tab.click("Do it")
  expect (order(tab), saved_wheel(tab, 2), tip(tab)) == ("B", "B", "")
}

test "the keyboard goes from Ask to the tip, to Do it and back, and a held key acts once" {
  tab = open_on_road(2)
  key = each("enter", "space")
  tab.focus("Chalk hint")
  tab.press("tab")
  expect tab.is_focused(ask)
  hold(tab, key)
  expect tab.is_focused(css("#tip")) and (order(tab), tip(tab)) == ("", "Put D first.")
  tab.press("tab")
  expect tab.is_focused("Do it")
  hold(tab, key)
  expect tab.is_focused(ask) and (order(tab), tip(tab)) == ("D", "")
}

fn hold(tab: BrowserTab, key: Str) {
  tab.key_down(key)
  for _ in 0..3 { tab.key_repeat(key) }
  tab.key_up(key)
}

test "a tab that missed another's wheel gives no tip, and one that missed a win counts none" {
  tab = open_tab("/")
  tab.store(:local, "progress", `{"attempts":[[1,{"slots":[{"id":0}]}]]}`, is_heard: false)
  tab.click(ask)
  expect (order(tab), tip(tab)) == ("A", "") and saved_attempt(tab, 1).tips == 0
  won = `{"attempts":[[1,{"slots":[{"id":0}],"rolls":1,"is_won":true}]]}`
  tab.store(:local, "progress", won, is_heard: false)
  tab.click(ask)
  expect (tip(tab), score(tab)) == ("Put B first, and flip it.", "Won in 1 roll")
}

// The first click moves the page about. Asking scrolls to the cards, and Do it clears the jolts.
test "a double click on either button acts once, whatever comes under the pointer" {
  set_time_limit(2m)
  (width, before, after) = each(
    (390, "D G E B F A'", "A' D G E B F"),
    (390, "A' D E G B F", "A' D G E B F"),
    (1280, "D G E B F A'", "A' D G E B F"),
  )

  tab = open_and_build(5, before)
  tab.resize(width, 800)
  roll(tab)
  for at, across in [0.1, 0.3, 0.5, 0.7, 0.9] {
    tab.hover(css("h1"))
    double_click_at(tab, ask, across)
    expect saved_wheel(tab, 5) == before and tab.is_visible("Do it")
    tab.hover(css("h1"))
    double_click_at(tab, "Do it", across)
    expect (saved_wheel(tab, 5), tip(tab)) == (after, "") and saved_attempt(tab, 5).tips == at + 1
    tab.click("Undo")
  }
}

test "that holds when asking scrolls a card under the pointer" {
  tab = open_and_build(5, "D G E B F A'")
  tab.resize(390, 810)
  tab.point_at(ask, 60.0, 3.0)
  button = tab.bounding_box(ask)
  tab.double_click(ask)
  under = BoundingBox { x: button.x + 60.0, y: button.y + 3.0, width: 1.0, height: 1.0 }
  expect tab.bounding_box("Remove F").overlaps(under)
  expect saved_wheel(tab, 5) == "D G E B F A'" and tab.is_visible("Do it")
}

fn double_click_at(tab: BrowserTab, button: Str, across: F64) {
  box = tab.bounding_box(button)
  tab.point_at(button, box.width * across, box.height / 2.0)
  tab.double_click(button)
}
