import test_tabs { BrowserTab, css, open_tab, wait }
import ../rules/log { Log }
import ../rules/overrides { Worker }
import ../rules/trial { Trial }
import ./pages { finish_season, last_measure, open_at, play_for }

test "a difference is put into words" {
  expect [against(1500, 400), against(400, 1500), against(7, 7)]
    == ["$1,100 more than", "$1,100 less than", "the same as"]
  expect [percent_change(215, 200), percent_change(150, 200), percent_change(90, 0)]
    == [" (+7.5%)", " (−25.0%)", ""]
}

test "before any play, the docks are level" with test_tabs {
  tab = open_tab("/")
  tab.click("Compare")
  expect tab.is_visible("So far")
    and tab.is_visible("Your dock recovered the same as oldest-first.")
  expect tab.texts(css("th"))[..3] == ["Measure", "Your dock", "Oldest first"]
}

test "the end of the season brings up the comparison, however it's reached" with test_tabs {
  set_time_limit(120s)
  tab = open_tab("/")
  for _ in 0..9 { tab.click("Next day") }

  tab.click("16×")
  tab.click("Play")
  wait(4s)
  expect tab.is_visible("The season is over")

  // $25,174 and $21,859
  expect tab.is_visible("Your dock recovered $3,315 more than oldest-first (+15.2%).")
  tab.click("Dock")
  expect tab.is_visible("Waiting to be unpacked") and tab.is_disabled("Post Ana")
}

test "each column of the tables is its own dock's" with test_tabs {
  set_time_limit(120s)
  tab = open_tab("/")
  tab.type("Refund margin in hours", "8")
  tab.click("Finish season")
  var trial = Trial(1)
  trial.apply(:margin(8))
  trial.run_until(clock.season_end)

  for at, contender in Contender.all {
    dock = trial.dock(contender)
    score = Score(dock)
    styles = Style.all.map(style => dock.books.recovered_in(style))
    expect tab.texts(css("td:nth-child({at + 2})"))
      == [
        words.dollars(styles.sum()),
        "{score.pairs_resold}",
        "{score.orders_missed}",
        "{score.refunds_paid}",
        clock.span(score.average_wait),
        clock.span(score.longest_wait),
        "{score.late_refunds}",
        "0m",
      ] + styles.map(words.dollars)
  }

  cost = 25_174 - Score(trial.dock(:yours)).recovered_dollars
  expect tab.texts(css(".verdict p")) == [
    "With your overrides, that's ${cost.with_commas()} less than the console alone. Late refunds: 0, against its 0.",
  ]
}

// A dock's sales, pairs sold, orders missed, refunds paid, average wait and late refunds.
fn column_of(tab: BrowserTab, dock: Int) -> List<Text> {
  cells = tab.texts(css("td:nth-child({dock + 1})"))
  cells[..5] + cells[6..7]
}

const console_alone: List<Text> = ["$25,174", "277", "165", "888", "1d 6h 5m", "0"]
const oldest_first: List<Text> = ["$21,859", "249", "193", "885", "1d 6h 1m", "0"]

test "in season 1, going by value sells more, and neither dock has a late refund" with test_tabs {
  set_time_limit(120s)
  tab = open_tab("/")
  tab.click("Finish season")
  expect column_of(tab, 1) == console_alone and column_of(tab, 2) == oldest_first
  expect tab.texts(css(".versus b")) == ["$3,315 more", "28 fewer", "4m longer"]
}

test "a hold and a post make refunds late only if unprotected, and on her dock alone"
    with test_tabs {
  set_time_limit(120s)
  tab = open_tab("/")
  is_protected = each(true, false)
  if not is_protected { tab.click("Protect refunds") }
  tab.click("Hold back cage 1")
  tab.type("Post Dev", "Cleaning")
  tab.click("Finish season")
  yours = column_of(tab, 1)
  expect [yours[0], yours[5]] == if is_protected { ["$22,899", "0"] } else { ["$21,949", "114"] }
  expect column_of(tab, 2) == console_alone and column_of(tab, 3) == oldest_first
}

test "once she has overridden anything, the last row has the time lent so far" with test_tabs {
  set_time_limit(120s)
  tab = open_tab("/")
  tab.click("Compare")
  expect last_measure(tab) == ["Late refunds", "0", "0"]
  tab.click("Dock")
  tab.click("Lend Dev for an hour")
  tab.click("Compare")
  expect last_measure(tab) == ["Time lent", "0m", "0m", "0m"]
  play_for(tab, 45)
  expect last_measure(tab) == ["Time lent", "30m", "0m", "0m"]
  tab.reload()
  tab.click("Compare")
  expect last_measure(tab) == ["Time lent", "30m", "0m", "0m"]
  tab.click("Finish season")
  expect last_measure(tab) == ["Time lent", "1h", "0m", "0m"]
  yours = column_of(tab, 1)
  expect [yours[0], yours[3]] == ["$24,904", "886"]
  expect column_of(tab, 2) == console_alone and column_of(tab, 3) == oldest_first
}

test "eight hours of time lent read as a day" with test_tabs {
  set_time_limit(120s)
  tab = open_tab("/")
  for worker in Worker.all { tab.click("Lend {worker.title} for an hour") }

  tab.click("Next day")
  for worker in Worker.all { tab.click("Lend {worker.title} for an hour") }

  expect finish_season(tab) == ("$23,840", "0")
  expect last_measure(tab) == ["Time lent", "1d", "0m", "0m"]
}

test "a loan that outlasts the season counts until its end, and can't be called back"
    with test_tabs {
  set_time_limit(120s)
  tab = open_at(Log { season: 3, minute: clock.season_end - 30 })
  tab.click("Lend Ben for an hour")
  tab.click("Finish season")
  expect column_of(tab, 1)[0] == "$30,159" and last_measure(tab) == ["Time lent", "20m", "0m", "0m"]
  tab.click("Dock")
  expect tab.is_disabled("Call Ben back")
  expect ["Ana", "Chi", "Dev"].all(name => tab.is_disabled("Lend {name} for an hour"))
}
