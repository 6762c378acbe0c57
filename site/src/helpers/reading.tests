// Reads back what the page says. A part that isn't shown reads as "".
import test_tabs { BrowserTab, css }

pub fn title(tab: BrowserTab) -> Text { text_of(tab, ".stage h2") }
pub fn score(tab: BrowserTab) -> Text { text_of(tab, ".score") }
pub fn verdict(tab: BrowserTab) -> Text { text_of(tab, "#verdict") }
pub fn fullness(tab: BrowserTab) -> Text { text_of(tab, ".bench figcaption") }
pub fn tip(tab: BrowserTab) -> Text { text_of(tab, "#tip[role=status]") }
pub fn jolt_buttons(tab: BrowserTab) -> List<Text> { tab.texts(css(".jolts button")) }

// These give the letters of all the cards, of those with a tick, and of those with a "!".
pub fn order(tab: BrowserTab) -> Text { text_of(tab, ".axle .name b") }
pub fn ticks(tab: BrowserTab) -> Text { text_of(tab, ".axle li:has(.tick) .name b") }
pub fn blamed(tab: BrowserTab) -> Text { text_of(tab, ".axle .name.blamed b") }

fn text_of(tab: BrowserTab, selector: Str) -> Text { tab.texts(css(selector)).join("") }
