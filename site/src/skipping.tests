// A press that was meant for Skip doesn't roll.
import test_tabs { BrowserTab, becomes_true, css, wait }
import ./playing { open_on_wheel, roll, verdict }

with test_tabs

const one_jolt = "1 jolt in the first turn, up to 177 mm off level. Pick one to see its cause."

// The cart takes a little over 5.5 seconds to reach the flag.
fn set_off() -> BrowserTab {
  tab = open_on_wheel(1, "F' C E D B")
  tab.set_frame_rate(5)
  tab.click("Roll")
  tab
}

fn wait_for_flag(tab: BrowserTab) { expect becomes_true(7s, () => verdict(tab) == one_jolt) }

fn score_once_mended(tab: BrowserTab) -> List<Text> {
  tab.click("Flip D")
  roll(tab)
  tab.texts(css(".score"))
}

test "a press on Skip that's let go after the flag doesn't roll again" {
  tab = set_off()
  wait(5s)
  tab.hover("Skip")
  tab.pointer_down()
  wait(2s)
  tab.pointer_up()
  expect verdict(tab) == one_jolt
  expect score_once_mended(tab) == ["Won in 2 rolls"]
}

test "Roll and R do nothing just after the flag, and roll a second later" {
  set_time_limit(2m)
  (tab, is_by_key) = (set_off(), each(false, true))
  wait_for_flag(tab)
  for (pause, said) in [(200ms, one_jolt), (1s, "Rolling…")] {
    wait(pause)
    if is_by_key { tab.press("r") } else { tab.click("Roll") }
    expect verdict(tab) == said
  }

  wait_for_flag(tab)
  expect score_once_mended(tab) == ["Won in 3 rolls"]
}
