// Helpers for the page's tests.
import json
import test_tabs { BrowserTab, css, open_tab, wait }
import ../rules/clock
import ../rules/log { Entry, Log }
import ../rules/overrides { Override }

// Opens the page with this text saved as its season.
pub fn open_with_save(text: Str) -> BrowserTab {
  tab = open_tab("/")
  tab.store(:local, "season", text)
  tab.reload()
  tab
}

pub fn open_at(log: Log) -> BrowserTab { open_with_save(json.encode(log)) }

// Opens season 1 at 08:00 on this day, with no overrides.
pub fn open_on_day(day: Int) -> BrowserTab { open_at(Log { minute: clock.start_of_day(day) }) }

// Opens season 1 with overrides that would make refunds late on day 2.
pub fn open_unprotected() -> BrowserTab {
  tab = open_tab("/")
  tab.click("Hold back cage 1")
  tab.type("Post Dev", "Cleaning")
  tab.click("Protect refunds")
  tab
}

// Waits until just after a clock that's running at 1× has gone on by this much. That's five minutes
// every half second.
pub fn let_clock_run(minutes: Int) { wait(100ms * (minutes + 1)) }

// Plays at 1×, and then pauses.
pub fn play_for(tab: BrowserTab, minutes: Int) {
  tab.click("Play")
  let_clock_run(minutes)
  tab.click("Pause")
}

pub fn start_season(tab: BrowserTab, number: Int) {
  tab.click(css(".tab-row > button:last-child"))
  tab.type(css("dialog input"), "{number}")
  tab.click("Start")
}

// Presses "Finish season", and returns her sales recovered and her late refunds.
pub fn finish_season(tab: BrowserTab) -> (Text, Text) {
  tab.click("Finish season")
  figures = tab.texts(css(".figure"))
  (figures[0], figures[3])
}

// Each row of the refund outlook, such as "Day 9, 14:00 | 46 | 15m to spare".
pub fn outlook_rows(tab: BrowserTab) -> List<Text> {
  cells = tab.texts(css(".deadlines :is(td:not(:last-child), .standing)"))
  cells.chunks(3).map(row => row.join(" | "))
}

// The last row of the measures on Compare.
pub fn last_measure(tab: BrowserTab) -> List<Text> {
  tab.texts(css(".comparison > :nth-last-child(2) tbody tr:last-child td"))
}

pub fn top_of(tab: BrowserTab, target: Str) -> F64 { tab.bounding_box(target).y }

// Turns the wheel over the top bar, which is always in view and has nothing of its own to scroll.
pub fn scroll_down(tab: BrowserTab, pixels: F64) {
  tab.scroll_by(css("time"), 0.0, pixels)
  wait(100ms)
}

// Presses whatever is under the pointer. A `click` would go and find its target.
pub fn click_here(tab: BrowserTab) {
  tab.pointer_down()
  tab.pointer_up()
}

// What a reload would play back.
pub fn saved_log(tab: BrowserTab) -> Log {
  json.decode<Log>(tab.stored(:local, "season") else "\{}")
}

pub fn saved_entries(tab: BrowserTab) -> List<Entry> { saved_log(tab).entries }

pub fn saved_overrides(tab: BrowserTab) -> List<Override> {
  saved_entries(tab).map(entry => entry.override)
}
