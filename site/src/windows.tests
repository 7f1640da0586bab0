// Two windows that save at nearly the same moment. A test's tabs hear each other at once, so the
// window that hasn't heard yet is one in another browser, and what it saves is copied over.
import test_tabs { BrowserTab, css, open_tab, wait }
import ./views/pages { play_for, saved_overrides }

with test_tabs

// What a window saves in these many minutes of play.
fn saves_in(tab: BrowserTab, minutes: Int) -> List<(Text, Text?)> {
  before = Map.of(tab.stored_keys(:local), key => (key, tab.stored(:local, key) else ""))
  play_for(tab, minutes)
  tab.stored_keys(:local)
    .map(key => (key, tab.stored(:local, key)))
    .filter(((key, text)) => before.get(key) != text)
}

test "a loan survives the save of a window that was playing, and hadn't heard of it" {
  set_time_limit(120s)
  late_saves = saves_in(open_tab("/", browser: "unaware"), 20)
  (first, second) = (open_tab("/"), open_tab("/"))
  first.click("Play")
  second.click("Lend Dev for an hour")
  for (key, text) in late_saves { second.store(:local, key, text) }

  wait(1s)
  expect saved_overrides(second) == [:lend(:dev)]
  for is_reloaded in [false, true] {
    for tab in [first, second] {
      if is_reloaded { tab.reload() }
      expect tab.is_visible("Call Dev back") and tab.is_visible("Play")
      expect tab.texts(css("time")) == ["Day 1, 08:00"]
    }
  }
}
