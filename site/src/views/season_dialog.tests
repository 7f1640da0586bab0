import test_tabs { css, open_tab, wait }
import ./pages { start_season }

with test_tabs

test "another season starts paused, with other cages and no overrides" {
  tab = open_tab("/")
  tab.type("Post Ana", "Cleaning")
  tab.click(css("[data-sku=boot-37]"))
  tab.click("Play")
  wait(2s)
  tab.click("Season 1")
  expect tab.is_visible("This clears your progress and your overrides.")
  tab.type(css("dialog input"), "42")
  tab.click("Start")
  wait(2s)
  expect tab.is_visible("Season 42") and tab.texts(css("time")) == ["Day 1, 08:00"]
  expect tab.value("Post Ana") == "" and tab.count(css(".faded")) == 0
  expect not tab.is_visible("149 parcels in 18 cages")
}

test "a number that isn't a season can't be started, and Cancel changes nothing" {
  tab = open_tab("/")
  tab.click("Next day")
  tab.click("Season 1")
  for mistake in ["", "0", "10000", "two"] {
    tab.type(css("dialog input"), mistake)
    expect tab.is_disabled("Start")
  }

  tab.click("Cancel")
  expect tab.is_visible("Season 1") and tab.texts(css("time")) == ["Day 2, 08:00"]
}

test "a finished season can be played again, or followed by the next" {
  set_time_limit(120s)
  tab = open_tab("/")
  tab.click("Finish season")
  tab.click("Play it again")
  expect tab.is_visible("149 parcels in 18 cages")
  tab.click("Finish season")
  tab.click("Next season")
  expect tab.is_visible("Season 2") and tab.texts(css("time")) == ["Day 1, 08:00"]
}

test "the last season is followed by the first" {
  set_time_limit(120s)
  tab = open_tab("/")
  start_season(tab, 9999)
  tab.click("Finish season")
  expect tab.texts(css("td"))[..3] == ["Sales recovered", "$31,279", "$27,791"]
  tab.click("Next season")
  expect tab.is_visible("Season 1") and tab.texts(css("time")) == ["Day 1, 08:00"]
}
