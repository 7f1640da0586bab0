import test_tabs { css, open_blank_tab, open_tab, wait }
import ./views/pages { finish_season, let_clock_run, open_with_save }

with test_tabs

test "a reload comes back to the same moment, paused, with her overrides" {
  tab = open_tab("/")
  tab.click("Hold back cage 17")
  tab.click("Next day")
  tab.click("Play")
  let_clock_run(10)
  tab.type("Post Dev", "Cleaning")
  (figures, queue) = (tab.texts(css(".figure")), tab.texts(css(".cage-row")))
  tab.reload()
  wait(5s)
  expect tab.texts(css("time")) == ["Day 2, 08:10"] and tab.value("Post Dev") == "cleaning"
  expect tab.texts(css(".figure")) == figures and tab.texts(css(".cage-row")) == queue
}

test "her moves are saved under both keys, and her speed, search and folds are not" {
  tab = open_tab("/")
  for control in [css("[data-sku=sandal-40]"), "16×", "Show 1 more", "Pick cage 2"] {
    tab.click(control)
  }

  for key in ["season", "last-move"] {
    expect tab.stored(:local, key)
      == `{"season":1,"entries":[{"minute":0,"override":{"pick":2}}],"minute":0,"revision":2}`
  }

  expect tab.count(css(".search")) == 1 and tab.is_visible("Show fewer")
  tab.reload()
  expect tab.texts(css(".section-picked .name b")) == ["Cage 2"]
  expect tab.texts(css(".segmented [aria-pressed=true]")) == ["1×"]
  expect tab.count(css(".search")) == 0 and tab.is_visible("Show 1 more")
}

test "the page opens at her last move, if an earlier revision's clock was saved over it" {
  set_time_limit(120s)
  tab = open_blank_tab()
  tab.store(:local, "season", `{"season":1,"entries":[],"minute":60,"revision":1}`)
  tab.store(
    :local,
    "last-move",
    `{"season":1,"entries":[{"minute":0,"override":{"lend":"dev"}}],"minute":0,"revision":2}`,
  )
  tab.visit("/")
  expect tab.texts(css("time")) == ["Day 1, 08:00"] and tab.is_visible("Call Dev back")
  expect finish_season(tab) == ("$24,904", "0")
}

test "a finished season reloads to its result, and a new one replaces it" {
  set_time_limit(120s)
  tab = open_tab("/")
  tab.click("Finish season")
  tab.reload()
  tab.click("Next season")
  tab.reload()
  expect tab.is_visible("Season 2") and tab.texts(css("time")) == ["Day 1, 08:00"]
}

test "a season that was saved when the margin began at three hours plays back by today's rules" {
  set_time_limit(120s)
  tab = open_with_save(`{"season":1,"entries":[],"minute":4800}`)
  expect tab.texts(css(".figure"))[0] == "$25,174"
  expect tab.texts(css(".versus b"))[0] == "$3,315 more"
}

test "an open tab shows what an earlier version of the page saves in another" {
  tab = open_tab("/")
  tab.click("Pick cage 2")
  tab.store(:local, "season", `{"season":3,"entries":[],"minute":20}`)
  expect tab.is_visible("Season 3") and tab.texts(css("time")) == ["Day 1, 08:20"]
}

test "a season that was saved before the switch opens with it on, and keeps its margin spare" {
  set_time_limit(120s)
  tab = open_with_save(
    `{"season":1,"entries":[{"minute":2880,"override":{"margin":3}}],"minute":2880}`
  )
  expect tab.is_checked("Protect refunds") and tab.has_text(css(".margin"), "Keep 3h to spare")
  expect tab.texts(css(".section-rushed .name b")) == ["Cage 58", "Cage 59"]
}

test "a saved season that can't be read gives way to the first" {
  tab = open_with_save(each("nonsense", `{"season": 0, "minute": 60}`))
  expect tab.is_visible("Season 1") and tab.texts(css("time")) == ["Day 1, 08:00"]
}

test "if two tabs are playing, the one that moves first keeps the clock" {
  (first, second) = (open_tab("/"), open_tab("/"))
  first.click("Play")
  wait(200ms)
  second.click("Play")
  wait(1900ms)
  expect first.is_visible("Pause") and second.is_visible("Play")
  expect [first, second].all(tab => tab.texts(css("time")) == ["Day 1, 08:20"])
}

test "a cage's sheet closes if another tab empties that cage, and the clock can run again" {
  (first, second) = (open_tab("/"), open_tab("/"))
  first.click("Cage 2")
  second.click("Hold back cage 17")
  expect first.count(css("dialog")) == 1
  for _ in 0..2 { second.click("Next day") }

  first.click("Play")
  let_clock_run(5)
  expect first.texts(css("time")) == ["Day 3, 08:05"]
}

test "a tab shows the result when another ends the season, and the dock when it starts one" {
  set_time_limit(120s)
  (first, second) = (open_tab("/"), open_tab("/"))
  second.click("Finish season")
  expect first.is_visible("The season is over")
  second.click("Next season")
  expect first.is_visible("Season 2") and first.is_visible("Waiting to be unpacked")
}

test "the fold is each tab's own, and closes when another tab starts a season" {
  (first, second) = (open_tab("/"), open_tab("/"))
  first.click("Show 1 more")
  second.click("Next day")
  expect first.is_visible("Show fewer") and second.is_visible("Show 21 more")
  second.click("Season 1")
  second.click("Start")
  expect first.is_visible("Show 1 more")
}

test "a tab keeps its season if what's saved is spoiled, or nothing more can be saved" {
  tab = open_tab("/")
  tab.click("Next day")
  tab.store(:local, "season", "nonsense")
  tab.set_storage_full(true)
  tab.click("Next day")
  expect tab.texts(css("time")) == ["Day 3, 08:00"]
}

test "a press in a tab that was left open doesn't wipe out what she has done in another" {
  (playing, left_open) = (open_tab("/"), open_tab("/"))
  playing.type("Post Dev", "Cleaning")
  playing.click("Next day")
  left_open.type("Post Ana", "Pairing")
  playing.reload()
  expect playing.texts(css("time")) == ["Day 2, 08:00"]
  expect playing.value("Post Dev") == "cleaning" and playing.value("Post Ana") == "pairing"
}
