import test_tabs { css, open_tab, wait }
import ./pages { let_clock_run, start_season }

with test_tabs

test "a cage's sheet adds its parcels up to its value" {
  tab = open_tab("/")
  tab.click("Cage 17")
  expect tab.is_visible("Number 2 in the queue · Due in 2d 6h")
  expect tab.texts(css("dialog td:last-child"))
    == ["$156", "$156", "$110", "$90", "$90", "–", "–", "–"]
  reasons = tab.texts(css("dialog td:nth-child(2)"))
  expect reasons[0] == "Rescues a sale of $120, ahead of a markdown of $36"
  expect reasons[2] == "Rescues a sale of $110" and reasons[7] == "Enough on the shelf or in hand"
  expect tab.texts(css(".sum dd")) == ["$602", "× 80%", "$481"]
}

test "a parcel that gets no credit names the cages that do" {
  tab = open_tab("/")
  tab.click("Cage 1")
  expect tab.is_visible("Short, but already filled by cage 17 and cage 9")
}

test "a cage that's second in the queue and fills a shortage by itself says so" {
  tab = open_tab("/")
  start_season(tab, 65)
  expect tab.count(css("[data-sku=runner-42].short")) == 1
  expect tab.count(css("[data-cage='13'] .covered[aria-label='Runner 42']")) == 1
  tab.click("Cage 13")
  expect tab.texts(css("dialog hgroup p"))[0].starts_with("Number 2 in the queue")
  expect tab.is_visible("Short, but already filled by this cage's other parcels")
}

test "the clock waits while a sheet is open, so that its cage can't vanish" {
  tab = open_tab("/")
  tab.click("Play")
  tab.click("Cage 2")
  wait(1m)
  tab.press("escape")
  expect tab.texts(css("time")) == ["Day 1, 08:00"]
  let_clock_run(5)
  expect tab.texts(css("time")) == ["Day 1, 08:05"]
}
