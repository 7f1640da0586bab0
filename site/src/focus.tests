import test_tabs { BrowserTab, css, open_tab, wait }
import ./views/pages { play_for, saved_overrides }

with test_tabs

test "the focus stays on a cage that the clock moves to another heading" {
  set_time_limit(120s)
  tab = open_tab("/")
  tab.press_in("Pick cage 13", "p")
  wait(1600ms)
  expect tab.texts(css("time")) == ["Day 1, 08:15"]
  expect tab.is_visible(css(".lane-by_value [data-cage='13']")) and tab.is_focused("Pick cage 13")
  tab.press("enter")
  expect saved_overrides(tab) == [:pick(13)]
}

// Cage 17 then has no shortage to fill, and isn't among the first five of those.
fn follow_cage_17_into_the_fold() -> BrowserTab {
  tab = open_tab("/")
  play_for(tab, 165)
  tab.press_in("Pick cage 17", "p")
  wait(600ms)
  tab.press("p")
  expect tab.texts(css("time")) == ["Day 1, 10:50"]
  tab
}

test "a folded list shows the cage that has the focus" {
  set_time_limit(120s)
  tab = follow_cage_17_into_the_fold()
  expect tab.texts(css(".lane-no_shortage .name b"))[5..] == ["Cage 17"]
  expect tab.is_focused("Pick cage 17")
}
