// Helpers for the page's tests.
import json
import test_tabs { BrowserTab, css, open_tab, wait }
import ../rules/clock
import ../rules/log { Entry, Log }
import ../rules/overrides { Override }

// Opens season 1 at 08:00 on this day, with no overrides.
pub fn open_on_day(day: Int) -> BrowserTab {
  tab = open_tab("/")
  tab.store(:local, "season", json.encode(Log { minute: clock.start_of_day(day) }))
  tab.reload()
  tab
}

// Opens season 1 with overrides that would make refunds late on day 2.
pub fn open_unprotected() -> BrowserTab {
  tab = open_tab("/")
  tab.click("Hold back cage 1")
  tab.type("Post Dev", "Cleaning")
  tab.click("Protect refunds")
  tab
}

// Plays at 1×, which is five minutes every half second, and then pauses.
pub fn play_for(tab: BrowserTab, minutes: Int) {
  tab.click("Play")
  wait(100ms * (minutes + 1))
  tab.click("Pause")
}

// Each row of the refund outlook, such as "Day 9, 14:00 | 46 | 15m to spare".
pub fn outlook_rows(tab: BrowserTab) -> List<Text> {
  cells = tab.texts(css(".deadlines :is(td:not(:last-child), .standing)"))
  cells.chunks(3).map(row => row.join(" | "))
}

// The last row of the measures on Compare.
pub fn last_measure(tab: BrowserTab) -> List<Text> {
  tab.texts(css(".comparison > :nth-last-child(2) tbody tr:last-child td"))
}

pub fn top_of(tab: BrowserTab, target: Str) -> F64 { tab.bounding_box(target).y }

// Turns the wheel over the top bar, which is always in view and has nothing of its own to scroll.
pub fn scroll_down(tab: BrowserTab, pixels: F64) {
  tab.scroll_by(css("time"), 0.0, pixels)
  wait(100ms)
}

// Presses whatever is under the pointer. A `click` would go and find its target.
pub fn click_here(tab: BrowserTab) {
  tab.pointer_down()
  tab.pointer_up()
}

// The overrides that a reload would play back.
pub fn saved_entries(tab: BrowserTab) -> List<Entry> {
  json.decode<Log>(tab.stored(:local, "season") else "\{}").entries
}

pub fn saved_overrides(tab: BrowserTab) -> List<Override> {
  saved_entries(tab).map(entry => entry.override)
}
