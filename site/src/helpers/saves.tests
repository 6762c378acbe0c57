// Reads and writes saves with the game's own types. saving.tests spells one out by hand.
import json
import test_tabs { BrowserTab }
import ../rules/progress { Attempt, Progress }
import ../rules/samples { letters_of }

pub fn save_with(road: Int, attempt: Attempt) -> Text {
  "\{\"last_road\":{road},\"attempts\":[[{road},{json.encode(attempt)}]]}"
}

pub fn saved_attempt(tab: BrowserTab, road: Int) -> Attempt {
  progress = json.decode<Progress>(tab.stored(:local, "progress") else panic("there's a save"))
  progress.attempt(road)
}

// The cards don't spell out their flips, so this reads them from the save.
pub fn saved_wheel(tab: BrowserTab, road: Int) -> Text {
  letters_of(saved_attempt(tab, road).slots)
}

// What the page says about a save that can't be read.
pub const afresh = "Your saved progress couldn't be read, so the game has started afresh."
