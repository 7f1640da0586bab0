// Helpers for the page's tests.
import json
import test_tabs { BrowserTab, css, open_tab, wait }
import ../rules/clock
import ../rules/log { Log }

// Opens season 1 at 08:00 on this day, with no overrides.
pub fn open_on_day(day: Int) -> BrowserTab {
  tab = open_tab("/")
  tab.store(:local, "season", json.encode(Log { minute: clock.start_of_day(day) }))
  tab.reload()
  tab
}

// Plays at 1×, which is five minutes every half second, and then pauses.
pub fn play_for(tab: BrowserTab, minutes: Int) {
  tab.click("Play")
  wait(100ms * (minutes + 1))
  tab.click("Pause")
}

// Each row of the refund outlook, such as "Day 9, 14:00 | 46 | 15m to spare".
pub fn outlook_rows(tab: BrowserTab) -> List<Text> {
  cells = tab.texts(css(".deadlines :is(td:not(:last-child), .standing)"))
  cells.chunks(3).map(row => row.join(" | "))
}
