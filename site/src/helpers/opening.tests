// Opens the page in a known state. A wheel is written as "F E' D", where ' marks a flipped wedge.
//
// On the first road, A is a round quarter, and C, E and F are sides of the square. B and D are half
// sides, which both run from a side's middle out to a corner until they're flipped.
import test_tabs { BrowserTab, open_blank_tab }
import ../rules/progress { Attempt }
import ../rules/samples { slots_of }
import ./playing { build, roll }
import ./saves { save_with }

pub fn open_saved(progress: Str, has_touch: Bool = false) -> BrowserTab {
  tab = open_blank_tab()
  if has_touch { tab.add_touch_screen() }
  tab.store(:local, "progress", progress)
  tab.visit("/")
  tab
}

pub fn open_on_road(number: Int) -> BrowserTab { open_saved("\{\"last_road\":{number}}") }

// The wheel comes from a save, which is quick and leaves no undo steps.
pub fn open_saved_wheel(road: Int, wheel: Str, has_touch: Bool = false) -> BrowserTab {
  open_saved(save_with(road, Attempt { slots: slots_of(wheel) }), has_touch: has_touch)
}

// The wheel is built by clicks, and each of those leaves an undo step.
pub fn open_and_build(road: Int, wheel: Str) -> BrowserTab {
  tab = open_on_road(road)
  build(tab, wheel)
  tab
}

pub fn open_build_and_roll(road: Int, wheel: Str) -> BrowserTab {
  tab = open_and_build(road, wheel)
  roll(tab)
  tab
}
