import test_tabs { css, open_tab, wait }
import ./rules/clock
import ./rules/score { Score }
import ./rules/trial { Trial }
import ./views/pages { let_clock_run }

with test_tabs

test "the clock waits for Play, and runs at the chosen speed until Pause" {
  tab = open_tab("/")
  wait(5s)
  expect tab.texts(css("time")) == ["Day 1, 08:00"]
  tab.click("Play")
  wait(3100ms)
  expect tab.texts(css("time")) == ["Day 1, 08:30"]
  tab.click("16×")
  wait(400ms)
  tab.click("Pause")
  wait(5s)
  expect tab.texts(css("time")) == ["Day 1, 09:30"]
  tab.click("Next day")
  expect tab.texts(css("time")) == ["Day 2, 08:00"]
}

test "the clock stops at the end of the season" {
  set_time_limit(120s)
  tab = open_tab("/")
  tab.click("Play")
  tab.click("Finish season")
  wait(2s)
  expect tab.texts(css("time")) == ["Day 10, 16:00"]
  expect tab.is_disabled("Play")
    and tab.is_disabled("Next day")
    and tab.is_disabled("Finish season")
}

test "the timeline shows each markdown on its day" {
  days = open_tab("/").texts(css(".timeline li"))
  expect days.size == 10 and days[0] == "Day 1"
  expect days[2].contains("Sandals −30%") and days[7].contains("Runners −40%")
}

test "the timeline fills as the days go by" {
  tab = open_tab("/")
  tab.click("Next day")
  tab.click("Play")
  let_clock_run(120)
  for day, filled in ["100%", "25%", "0%"] {
    bar = css(".timeline li:nth-child({day + 1}) .track div")
    expect (tab.attribute(bar, "style") else "").contains("width: {filled}")
  }
}

test "the figures are her dock's, measured against oldest-first" {
  set_time_limit(120s)
  tab = open_tab("/")
  expect tab.texts(css(".versus")) == List.filled(4, "Same as oldest-first")

  // With a cage held back until it's overdue, the docks differ in every figure.
  tab.click("Protect refunds")
  tab.click("Hold back cage 1")
  tab.click("Finish season")

  var trial = Trial(1)
  trial.apply(:protect(false))
  trial.apply(:hold(1))
  trial.run_until(clock.season_end)
  (yours, oldest) = (Score(trial.dock(:yours)), Score(trial.dock(:oldest_first)))
  expect tab.texts(css(".figure")) == [
    "${yours.recovered_dollars.with_commas()}",
    "{yours.orders_missed}",
    clock.span(yours.average_wait),
    "{yours.late_refunds}",
  ]
  expect tab.texts(css(".versus b")) == [
    "${(yours.recovered_dollars - oldest.recovered_dollars).with_commas()} more",
    "{oldest.orders_missed - yours.orders_missed} fewer",
    "{clock.span(yours.average_wait - oldest.average_wait)} longer",
    "{yours.late_refunds - oldest.late_refunds} more",
  ]
}

test "the README's example runs as it's shown" {
  set_time_limit(120s)
  tab = open_tab("/")
  tab.click("Lend Dev for an hour")
  tab.click("Play")
  let_clock_run(15)
  expect tab.texts(css("time")) == ["Day 1, 08:15"] and tab.is_visible("At packing, back in 1h")
  tab.click("Finish season")
  expect tab.texts(css("th"))[..4] == ["Measure", "Your dock", "Console alone", "Oldest first"]
  rows = tab.texts(css("td")).chunks(4).map(cells => cells.join(" | "))
  expect [rows[0], rows[4], rows[6], rows[7]] == [
    "Sales recovered | $24,904 | $25,174 | $21,859",
    "Average refund wait | 1d 6h 17m | 1d 6h 5m | 1d 6h 1m",
    "Late refunds | 0 | 0 | 0",
    "Time lent | 1h | 0m | 0m",
  ]
  expect ["$270 less", "$3,045 more"].all(words => tab.has_text(css(".verdict"), words))
  expect tab.is_visible("Play it again")
}

test "everything that has a tooltip takes the keyboard's focus" {
  tab = open_tab("/")
  tab.click("Next day")
  tab.click(css(".fold"))
  tab.click("Pick cage 16")
  expect tab.count(css("[data-tip]")) > 0
  for screen in ["Dock", "Compare"] {
    tab.click(screen)
    expect tab.count(css("[data-tip]:not(button, input, select, [tabindex='0'])")) == 0
  }
}

test "both screens fit a phone" {
  set_time_limit(120s)
  tab = open_tab("/")
  tab.resize(360, 740)
  tab.click("Pick cage 14")
  expect not tab.overflows_horizontally(css("html"))
  expect not tab.overflows_horizontally(css(".sections"))
  expect not tab.overflows_horizontally(css(".section-picked .name"))
  tab.click("Finish season")
  expect not tab.overflows_horizontally(css("html"))
  last_column = tab.bounding_box(css(".comparison > :last-child th:last-child"))
  expect last_column.x + last_column.width <= 360.0
}

test "no run of clicks breaks the page" {
  set_time_limit(120s)
  open_tab("/").run_random_steps(60)
}
