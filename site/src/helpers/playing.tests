// Builds and rolls a wheel by its buttons.
import test_tabs { BrowserTab }

pub const ask = "Ask the wheelwright"

pub fn add(tab: BrowserTab, letters: Str) {
  for letter in letters.chars { tab.click("Add {letter}") }
}

// Builds a wheel such as "F E' D", where a ' marks a flipped wedge.
pub fn build(tab: BrowserTab, wheel: Str) {
  for word in wheel.split(' ') {
    tab.click("Add {Char(word[0])}")
    if word.ends_with("'") { tab.click("Flip {Char(word[0])}") }
  }
}

// This isn't the order that the road was derived from.
pub fn build_square(tab: BrowserTab) {
  add(tab, "CBDEF")
  tab.click("Flip B")
}

pub fn roll(tab: BrowserTab) {
  tab.click("Roll")
  tab.click("Skip")
}
