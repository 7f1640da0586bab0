import test_tabs { BrowserTab, css, open_tab }
import ./pages { finish_season, open_on_day, outlook_rows }

with test_tabs

fn tight_deadlines(tab: BrowserTab) -> List<Text> {
  tab.texts(css(".deadlines tr:has(.badge) td:first-child"))
}

test "a deadline has time to spare, has parcels at risk, or is past" {
  on_time = Deadline { due: 600, parcels: 8, spare: 0, at_risk: 0 }
  behind = Deadline { ..on_time, spare: -5, at_risk: 1 }
  expect [standing(on_time, 570), standing(behind, 600), standing(behind, 605)]
    == ["0m to spare", "1 at risk", "Overdue"]
}

test "on day 7, eight deadlines have time to spare, and her margin decides which are tight" {
  set_time_limit(120s)
  tab = open_on_day(7)
  rows = outlook_rows(tab)
  expect rows.size == 8 and tight_deadlines(tab).is_empty()
  expect rows[..3] == [
    "Day 7, 12:00 | 11 | 3h to spare",
    "Day 7, 14:00 | 20 | 3h 45m to spare",
    "Day 8, 09:00 | 17 | 5h 40m to spare",
  ]
  expect rows[7] == "Day 9, 14:00 | 47 | 7h 25m to spare"

  // Three hours are 33% of the longest time here, which is 8h 55m.
  bar = css(".deadlines tbody tr:first-child .gauge div")
  expect (tab.attribute(bar, "style") else "").contains("width: 33%")
  tab.type("Refund margin in hours", "3")
  expect tight_deadlines(tab) == ["Day 7, 12:00"] and outlook_rows(tab) == rows
}

test "on day 9, one deadline is tight, and those after the season count too" {
  set_time_limit(120s)
  tab = open_on_day(9)
  rows = outlook_rows(tab)
  expect rows[..2] == ["Day 9, 12:00 | 41 | 1h 10m to spare", "Day 9, 14:00 | 46 | 15m to spare"]
  expect rows.last() == "Day 11, 14:00 | 15 | 1d 1h 15m to spare"
  expect tight_deadlines(tab) == ["Day 9, 14:00"] and tab.texts(css(".outlook .badge")) == ["Tight"]

  tab.click("Finish season")
  tab.click("Dock")
  expect tab.is_visible("Refund outlook") and outlook_rows(tab).is_empty()
}

test "moving the margin leaves the switch as it was" {
  set_time_limit(120s)
  (is_on, tab) = (each(true, false), open_tab("/"))
  if not is_on { tab.click("Protect refunds") }
  for hours in [1, 2, 3, 4, 5, 6, 7, 8, 0, 7] {
    tab.type("Refund margin in hours", "{hours}")
    expect tab.has_text(css(".margin"), "Keep {hours}h to spare")
    expect tab.is_checked("Protect refunds") == is_on
  }

  expect finish_season(tab) == ("$22,911", "0")
}

test "the outlook fits a phone, with its longest words" {
  set_time_limit(120s)
  tab = open_on_day(9)
  tab.resize(360, 740)
  tab.type("Refund margin in hours", "8")
  for part in ["html", ".outlook", ".deadlines :is(div:has(table), td, th, .standing)"] {
    expect not tab.overflows_horizontally(css(part))
  }
}
