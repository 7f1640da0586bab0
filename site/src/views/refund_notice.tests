import test_tabs { BrowserTab, css, wait }
import ./pages { finish_season, let_clock_run, open_on_day, open_unprotected, outlook_rows }

with test_tabs

fn notices(tab: BrowserTab) -> List<Text> { tab.texts(css(".notice p")) }

test "both screens name the last tight deadline, while the switch is off and the season goes on" {
  set_time_limit(120s)
  tab = open_on_day(9)
  expect notices(tab).is_empty()
  tab.click("Protect refunds")
  for screen in ["Compare", "Dock"] {
    tab.click(screen)
    expect notices(tab) == ["Refunds due by Day 9, 14:00 need every worker now"]
  }

  tab.type("Refund margin in hours", "8")
  expect notices(tab) == ["Refunds due by Day 11, 12:00 need every worker now"]
  tab.click("Finish season")
  expect tab.texts(css("time")) == ["Day 10, 16:00"] and notices(tab).is_empty()
}

test "Next day, and Play at any speed, pause at the step that leaves a deadline tight" {
  set_time_limit(120s)
  tab = open_unprotected()
  for button in each<List<Text>>(
    ["Next day"],
    ["Play"],
    ["4×", "Play"],
    ["16×", "Play"],
    ["Play", "Next day"],
  ) {
    tab.click(button)
  }

  wait(1m)
  expect tab.texts(css("time")) == ["Day 1, 15:25"] and tab.is_visible("Play")
  expect notices(tab) == ["Refunds due by Day 2, 09:00 need every worker now"]
  expect outlook_rows(tab)[0] == "Day 2, 09:00 | 17 | 15m to spare"
}

test "protecting them at the pause is in time" {
  set_time_limit(120s)
  tab = open_unprotected()
  tab.click("Next day")
  tab.press_in("Protect them", "enter")
  expect tab.is_checked("Protect refunds") and notices(tab).is_empty() and tab.is_focused("Play")
  expect tab.texts(css(".section-rushed .name b")) == ["Cage 1", "Cage 2", "Cage 3"]
  expect finish_season(tab) == ("$22,899", "0")
}

test "if she plays on, the parcels come to be at risk and then overdue, with no second pause" {
  set_time_limit(120s)
  tab = open_unprotected()
  for _ in 0..2 { tab.click("Next day") }

  expect tab.texts(css("time")) == ["Day 2, 08:00"]
  expect outlook_rows(tab)[0] == "Day 2, 09:00 | 10 | 10m to spare"
  tab.click("Play")
  let_clock_run(30)
  expect tab.texts(css("time")) == ["Day 2, 08:30"]
  expect outlook_rows(tab)[0] == "Day 2, 09:00 | 8 | 4 at risk"
  let_clock_run(35)
  expect tab.texts(css("time")) == ["Day 2, 09:05"]
  expect outlook_rows(tab)[0] == "Day 2, 09:00 | 6 | Overdue"
  expect tab.texts(css(".name b"))[0] == "Cage 1"
  expect tab.has_text(css("[data-worker=dev] .token"), "Opening")
}

test "the notice fits a phone, and the end of the page scrolls clear of it" {
  set_time_limit(120s)
  tab = open_unprotected()
  tab.resize(360, 740)
  tab.click("Next day")
  notice = tab.bounding_box(css(".notice"))
  expect notice.x >= 0.0 and notice.x + notice.width <= 360.0 and notice.y + notice.height <= 740.0
  expect not tab.overflows_horizontally(css(".notice"))
  tab.scroll_by(css(".outlook"), 0.0, 10_000.0)
  last = tab.bounding_box(css(".beside > :last-child"))
  expect last.y + last.height <= notice.y
}
