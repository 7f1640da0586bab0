// A press does what was under her hand when it began.
import test_tabs { BrowserTab, css, open_tab, wait }
import ../rules/overrides { Override }
import ./pages { saved_overrides }

with test_tabs

// Cage 17 overtakes cage 2 at 08:15.
fn press_from_ten_past_eight(button: Str) -> BrowserTab {
  tab = open_tab("/")
  tab.resize(1440, 900)
  tab.click("Play")
  wait(1100ms)
  expect tab.texts(css("time")) == ["Day 1, 08:10"]
  tab.hover(button)
  tab.pointer_down()
  wait(1s)
  tab
}

fn clock_is_running(tab: BrowserTab) -> Bool {
  wait(500ms)
  before = tab.texts(css("time"))
  wait(500ms)
  tab.texts(css("time")) != before
}

test "a slow press picks or holds the cage that it began on, and the clock runs on" {
  set_time_limit(120s)
  (button, wanted) = each(("Pick cage 2", Override.pick(2)), ("Hold back cage 2", Override.hold(2)))
  tab = press_from_ten_past_eight(button)
  tab.pointer_up()
  expect saved_overrides(tab) == [wanted] and clock_is_running(tab)
}

test "sliding off the queue cancels a press, and the clock runs on" {
  set_time_limit(120s)
  tab = press_from_ten_past_eight("Pick cage 2")
  tab.point_at(css("#floor-title"), 5.0, 5.0)
  tab.pointer_up()
  expect saved_overrides(tab).is_empty() and clock_is_running(tab)
}
