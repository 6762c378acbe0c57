// Which presses of Roll, Skip and R start a ride. One that was meant for Skip never does.
import test_tabs { BrowserTab, becomes_true, css, open_tab, wait }
import ./helpers/opening { open_saved_wheel }
import ./helpers/playing { add, build, roll }
import ./helpers/pointing { Pointer }
import ./helpers/reading { score, verdict }
import ./helpers/saves { saved_attempt }

with test_tabs

const one_jolt = "1 jolt in the first turn, up to 177 mm off level. Pick one to see its cause."

// The cart takes a little over 5.5 seconds to reach the flag.
fn set_off() -> BrowserTab {
  tab = open_saved_wheel(1, "F' C E D B")
  tab.set_frame_rate(5)
  tab.click("Roll")
  tab
}

fn wait_for_flag(tab: BrowserTab) { expect becomes_true(7s, () => verdict(tab) == one_jolt) }

fn score_once_mended(tab: BrowserTab) -> Text {
  tab.click("Flip D")
  roll(tab)
  score(tab)
}

test "the wheel can't roll until it's exactly one turn" {
  tab = open_tab("/")
  expect verdict(tab).starts_with("Build a wheel") and tab.is_disabled("Roll")
  add(tab, "CEFB")
  expect tab.is_disabled("Roll")
  expect verdict(tab) == "The wheel needs 45° more before it can roll."
  add(tab, "D")
  expect tab.is_enabled("Roll")
  expect verdict(tab) == "The wheel is whole. Roll it!"
}

test "holding any key that rolls does so once, and doesn't add to the score" {
  tab = open_tab("/")
  tab.set_frame_rate(4)
  add(tab, "CBDEF")
  tab.focus("Roll")
  key = each("r", "enter", "space")
  tab.key_down(key)
  for _ in 0..5 { tab.key_repeat(key) }
  tab.key_up(key)
  expect verdict(tab) == "Rolling…"
  tab.click("Skip")
  tab.click("Flip B")
  roll(tab)
  expect score(tab) == "Won in 2 rolls"
}

test "a press on Skip that's let go after the flag doesn't roll again" {
  tab = set_off()
  wait(5s)
  tab.hover("Skip")
  tab.pointer_down()
  wait(2s)
  tab.pointer_up()
  expect verdict(tab) == one_jolt
  expect score_once_mended(tab) == "Won in 2 rolls"
}

test "Roll and R do nothing just after the flag, and roll a second later" {
  set_time_limit(2m)
  (tab, is_by_key) = (set_off(), each(false, true))
  wait_for_flag(tab)
  for (pause, said) in [(200ms, one_jolt), (1s, "Rolling…")] {
    wait(pause)
    if is_by_key { tab.press("r") } else { tab.click("Roll") }
    expect verdict(tab) == said
  }

  wait_for_flag(tab)
  expect score_once_mended(tab) == "Won in 3 rolls"
}

type Way = pointer(Pointer) | key(Text)

const ways: List<Way> = [
  :pointer(:mouse), :pointer(:finger), :key("space"), :key("enter"), :key("r"),
]

fn press(tab: BrowserTab, way: Way) {
  match way {
    // The mouse is in the button's middle, and the finger is near its edge.
    :pointer(pointer) =>
      pointer.press(tab, css(".roll"), if pointer == :mouse { (60.0, 23.0) } else { (8.0, 20.0) })
    :key(key) => {
      tab.focus(css(".roll"))
      tab.key_down(key)
    }
  }
}

fn let_go(tab: BrowserTab, way: Way) {
  match way {
    :pointer(pointer) => pointer.let_go(tab)
    :key(key) => {
      tab.key_repeat(key)
      tab.key_up(key)
    }
  }
}

// A press begins this long after the flag, or just before it if that's none.
const beginnings: List<Duration?> = [none, 0ms, 450ms, 550ms]

test "a press rolls, and is counted, only if it begins half a second or more after the flag" {
  set_time_limit(2m)
  (tab, way, hold) = (set_off(), each(ways), each(100ms, 2s))
  for rides, beginning in beginnings {
    if beginning is some(pause) {
      wait_for_flag(tab)
      wait(pause)
      press(tab, way)
    } else {
      wait(5s)
      expect tab.is_visible("Skip")
      press(tab, way)
      wait_for_flag(tab)
    }

    wait(hold)
    let_go(tab, way)
    is_asked_for = beginning is some(pause) and pause >= 500ms
    expect verdict(tab) == if is_asked_for { "Rolling…" } else { one_jolt }
    expect saved_attempt(tab, 1).rolls == rides + 1

    // Whatever came of that press, the next one counts.
    if is_asked_for { continue }
    wait(1s)
    press(tab, way)
    let_go(tab, way)
    expect verdict(tab) == "Rolling…"
  }
}

test "there's no wait after a Skip, or for a wheel that has been changed" {
  tab = set_off()
  tab.click("Skip")
  tab.click("Roll")
  wait_for_flag(tab)
  tab.click("Flip D")
  tab.press("ctrl+z")
  tab.press("r")
  expect verdict(tab) == one_jolt
  tab.press("ctrl+shift+z")
  tab.click("Roll")
  expect verdict(tab) == "Rolling…"
}

test "the wait at the flag doesn't hold up another road, even if its wheel has the same letters" {
  tab = open_saved_wheel(3, "C' F' A E'")
  tab.set_frame_rate(5)
  tab.click("Road 1")
  build(tab, "C' F' A E'")
  tab.click("Roll")
  expect becomes_true(9s, () => verdict(tab).ends_with("Pick one to see its cause."))
  lost = verdict(tab)
  tab.press("r")
  expect verdict(tab) == lost
  tab.click("Road 3")
  tab.press("r")
  expect verdict(tab) == "Rolling…"
  wait(9s)
  expect score(tab) == "Won in 1 roll" and saved_attempt(tab, 1).rolls == 1
}

test "with reduced motion there's no wait, so two quick presses are two rolls" {
  tab = open_saved_wheel(1, "F' C E D B")
  tab.set_reduced_motion(true)
  tab.press("r")
  wait(100ms)
  tab.press("r")
  tab.click("Flip D")
  tab.press("r")
  expect score(tab) == "Won in 3 rolls"
}

test "a double click on Skip shows the result, and doesn't roll again" {
  tab = set_off()
  wait(2s)
  tab.double_click("Skip")
  expect verdict(tab) == one_jolt and not tab.is_visible("Skip")
  expect score_once_mended(tab) == "Won in 2 rolls"
}

test "a press on Skip that's given up doesn't swallow a later one of another kind" {
  set_time_limit(2m)
  (first, second) =
    each((Way.pointer(:mouse), Way.key("enter")), (Way.key("space"), Way.pointer(:finger)))

  tab = set_off()
  press(tab, first)
  if first is :key(key) {
    tab.focus("Chalk hint")
    tab.key_up(key)
  } else {
    tab.point_at(css("#street"), 50.0, 50.0)
    tab.pointer_up()
  }

  wait_for_flag(tab)
  wait(1s)
  press(tab, second)
  let_go(tab, second)
  expect verdict(tab) == "Rolling…"
}

test "a click that comes with no press, as from voice control, rolls after a key has skipped" {
  tab = set_off()
  tab.press_in("Skip", "enter")
  tab.fire_event("Roll", "click")
  expect verdict(tab) == "Rolling…"
}
