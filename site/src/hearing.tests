// The thuds, the chime and Mute, as heard by a fake speaker.
import test_tabs { BrowserTab, css, open_tab, wait }
import ./helpers/opening { open_and_build }
import ./helpers/playing { build, roll }
import ./state/speaker { Speaker }

with test_tabs, Speaker = FakeSpeaker {}

type FakeSpeaker { is_awake: Bool = false }

FakeSpeaker is Speaker {
  fn wake(edit self) { @is_awake = true }

  fn play(self, _frequency: F64, _delay: F64, _seconds: F64) {
    if not @is_awake { panic("a browser would lose this note") }
  }
}

const thud = 98.0
const chime: List<F64> = [523.25, 659.25, 783.99, 1046.5]
const bumpy = "A C E F"
const level = "F' C E D' B"

fn heard() -> List<F64> { Speaker.play.calls.map(call => call.args.frequency) }

// This lasts until the cart has passed the flag, and everything has settled.
fn ride_out(tab: BrowserTab) {
  tab.set_frame_rate(4)
  tab.click("Roll")
  wait(10s)
}

fn replay(tab: BrowserTab) {
  flag = tab.attribute(css(".replay input"), "max") else panic("the slider ends at the flag")
  for step in ["0", "150", flag, "300", "0", flag] { tab.type("Replay", step) }
}

test "a lost ride thuds and doesn't chime, and its replay is silent" {
  tab = open_tab("/")
  build(tab, bumpy)
  expect heard().is_empty()
  ride_out(tab)
  notes = heard()
  expect not notes.is_empty() and notes.all(note => note == thud)
  replay(tab)
  tab.click(css(".jolts button:last-child"))
  expect heard() == notes
}

test "a jolt on the start line thuds like the others" {
  tab = open_tab("/")
  build(tab, bumpy)
  ride_out(tab)

  // Two more come in the second turn.
  expect tab.count(css(".jolts button")) == 4
  expect heard() == List.filled(6, thud)
}

// A frame is 13 steps here, and each of these wheels' jolts begin farther apart than that.
test "every jolt thuds once, listed or not, and whichever wedge the wheel starts on" {
  set_time_limit(2m)
  (wheel, listed, thuds) = each(
    ("D E A' C'", 0, 0),
    ("E A' C' D", 3, 5),
    ("A' C' D E", 3, 5),
    ("C' D E A'", 3, 5),
    ("D A' E C", 2, 4),
  )

  tab = open_and_build(2, wheel)
  tab.set_frame_rate(10)
  tab.click("Roll")
  wait(7s)
  expect tab.is_visible("Replay") and tab.count(css(".jolts button")) == listed
  expect heard().count(note => note == thud) == thuds
}

test "the jolts that are skipped share one thud" {
  tab = open_tab("/")
  build(tab, bumpy)
  tab.set_reduced_motion(true)
  tab.click("Roll")
  expect heard() == [thud]
}

test "a win chimes once and doesn't thud, however it's watched or shown again" {
  set_time_limit(2m)
  tab = open_tab("/")
  build(tab, level)
  match each("watched", "skipped", "with reduced motion") {
    "watched" => ride_out(tab)
    "skipped" => roll(tab)
    else => {
      tab.set_reduced_motion(true)
      tab.click("Roll")
    }
  }

  expect heard() == chime
  replay(tab)
  for label in ["Flip B", "Undo", "Road 2", "Road 1 won"] { tab.click(label) }
  expect heard() == chime
}

test "a muted page is silent, until it's unmuted" {
  set_time_limit(2m)
  tab = open_tab("/")
  tab.click("Mute")
  build(tab, each(bumpy, level))
  ride_out(tab)
  expect heard().is_empty()
  tab.click("Roll")
  tab.click("Unmute")
  tab.click("Skip")
  expect not heard().is_empty()
}

test "muting in mid-ride, from this tab or another, silences the rest of it" {
  set_time_limit(2m)
  tabs = [open_tab("/"), open_tab("/")]
  tabs[0].set_frame_rate(4)
  build(tabs[0], bumpy)
  tabs[0].click("Roll")
  wait(2s)
  tabs[each(0, 1)].click("Mute")
  notes = heard()
  wait(8s)
  expect not notes.is_empty() and heard() == notes
}

test "muting is remembered" {
  tab = open_tab("/")
  tab.click("Mute")
  tab.reload()
  expect tab.is_visible("Unmute")
}
