import test_tabs { BrowserTab, css, open_tab, role, wait }
import ../rules/catalog { skus }
import ../rules/clock
import ../rules/trial { Trial }
import ./pages { finish_season, let_clock_run, open_on_day, play_for }

with test_tabs

test "the workers start on the best parcels of the best cage" {
  tab = open_tab("/")
  expect tab.texts(css(".in-hand b")) == ["Boot 37", "Sandal 40", "Sandal 41", "Sandal 40"]
  expect tab.texts(css(".in-hand small")) == List.filled(4, "Best value")
  expect tab.texts(css(".bench small")) == ["Cage 2 is next", "0 pairs waiting", "0 pairs waiting"]

  // Cage 2 has $486 in six parcels, and a worker opens four in an hour.
  expect tab.texts(css(".station small")) == ["$324 an hour", "$0 an hour", "$0 an hour"]
}

test "a posted worker finishes the parcel in hand, and then waits at the station until freed" {
  tab = open_tab("/")
  tab.type("Post Ben", "Pairing")
  expect tab.has_text(css("[data-worker=ben] .token"), "Opening")
  expect (tab.attribute(css("[data-worker=ben] .token"), "style") else "").contains("left: 0%")
  tab.click("Play")
  let_clock_run(15)
  expect tab.texts(css("[data-worker=ben] small")) == ["Nothing to do"]
  expect (tab.attribute(css("[data-worker=ben] .token"), "style") else "").contains("left: 66.6")
  tab.type("Post Ben", "Auto")
  let_clock_run(5)
  expect tab.count(css(".idle")) == 0
}

test "overdue refunds take every worker from their post, even with refunds unprotected" {
  tab = open_tab("/")
  tab.click("Protect refunds")
  for name in ["Ana", "Ben", "Chi", "Dev"] { tab.type("Post {name}", "Pairing") }

  // The first press stops at the warning.
  for _ in 0..2 { tab.click("Next day") }

  expect tab.count(css(".idle")) == 4
  tab.click("Play")
  let_clock_run(65)
  expect tab.texts(css(".in-hand small")) == List.filled(4, "Refunds overdue")
}

test "each bench shows the pairs that are waiting at it, and colors those that are short" {
  tab = open_tab("/")
  for name in ["Ana", "Ben", "Chi", "Dev"] { tab.type("Post {name}", "Opening") }

  tab.click("Next day")
  var trial = Trial(1)
  for worker in Worker.all { trial.apply(:post(worker, :opening)) }

  trial.run_until(clock.day)
  dock = trial.dock(:yours)
  (dirty, matched) = (dock.dirty.size, dock.rack.matched().size)
  expect dirty > matched > 1
  expect tab.texts(css(".bench small"))[1..] == ["{dirty} pairs waiting", "{matched} pairs waiting"]

  short =
    skus.sum(sku => min(dock.dirty.count(pair => pair.sku() == sku), dock.shortages().of(sku)))
  expect short > 0 and tab.count(css("[data-bench=cleaning] .not-short")) == dirty - short
}

test "the keyboard can find out which pairs are waiting at a bench" {
  tab = open_tab("/")
  tab.click("Next day")
  var trial = Trial(1)
  trial.run_until(clock.day)
  dirty = trial.dock(:yours).dirty.map(pair => pair.sku())

  tab.press_in("Lend Dev for an hour", "tab")
  wait(1s)
  tip = tab.texts(role(:tooltip)).join("")
  expect dirty.size > 1 and skus.all(sku => tip.contains(sku.title()) == dirty.has(sku))
}

test "a bench's tooltip counts each size once" {
  boot = Waiting { sku: skus[35], worth: 160 }
  expect contents([boot, Waiting { sku: skus[0], worth: 0 }, boot]) == "Boot 42 ×2 and Sandal 37"
}

test "a worker's job and reason aren't cut off on a phone" {
  set_time_limit(120s)
  tab = open_tab("/")
  tab.resize(360, 740)
  for _ in 0..2 { tab.click("Next day") }

  expect tab.texts(css(".in-hand small")).has("Bench backed up")
  expect not tab.overflows_horizontally(css(".token"))
}

// Such as "Sandal 40 | Best value".
fn row_of(tab: BrowserTab, worker: Worker) -> Text {
  tab.texts(css("[data-worker={worker.name}] :is(.in-hand b, small)")).join(" | ")
}

test "a lent worker's row says where they are, through a reload, until the hour is up" {
  tab = open_tab("/")
  tab.click("Lend Dev for an hour")
  expect row_of(tab, :dev) == "Sandal 40 | Packing next"
    and row_of(tab, :chi) == "Sandal 41 | Best value"
  play_for(tab, 15)
  expect row_of(tab, :dev) == "At packing, back in 1h"
  expect tab.count(css(".token")) == 3 and tab.count(css("[data-worker=dev] .track")) == 0
  play_for(tab, 30)
  expect row_of(tab, :dev) == "At packing, back in 30m"
  tab.reload()
  expect row_of(tab, :dev) == "At packing, back in 30m" and tab.is_visible("Call Dev back")
  play_for(tab, 30)
  expect row_of(tab, :dev) == "Boot 37 | Best value" and tab.is_visible("Lend Dev for an hour")
}

test "the button calls a worker back from the press until they're back, and keeps the focus" {
  tab = open_tab("/")
  tab.press_in("Lend Dev for an hour", "enter")
  expect tab.texts(css(".worker button")) == ["Lend 1h", "Lend 1h", "Lend 1h", "Call back"]
  expect tab.is_focused("Call Dev back")
  tab.press("enter")
  expect tab.is_focused("Lend Dev for an hour") and row_of(tab, :dev) == "Sandal 40 | Best value"
  tab.press("enter")
  tab.press("p")
  let_clock_run(30)
  expect row_of(tab, :dev) == "At packing, back in 45m" and tab.is_focused("Call Dev back")
  tab.press("enter")
  expect row_of(tab, :dev) == "At packing, back in 5m" and tab.is_focused("Call Dev back")
  let_clock_run(5)
  expect row_of(tab, :dev) == "Sandal 40 | Best value" and tab.is_focused("Lend Dev for an hour")
}

test "an idle worker is packing next, and comes back to the post that she set meanwhile" {
  tab = open_tab("/")
  tab.type("Post Dev", "Pairing")
  play_for(tab, 20)
  expect row_of(tab, :dev) == "Nothing to do"
  tab.click("Lend Dev for an hour")
  expect row_of(tab, :dev) == "Packing next"
  play_for(tab, 5)
  tab.type("Post Dev", "Opening")
  expect row_of(tab, :dev) == "At packing, back in 1h"
  play_for(tab, 60)
  expect tab.has_text(css("[data-worker=dev] .token"), "Opening")
  expect row_of(tab, :dev).ends_with("Posted by you")
}

test "she's told who is kept for a rush, and they go if she turns the switch off" {
  set_time_limit(120s)
  tab = open_on_day(9)
  for name in ["Ben", "Dev"] { tab.click("Lend {name} for an hour") }

  expect tab.count(css(".put-off p")) == 0
  play_for(tab, 20)
  expect tab.texts(css(".put-off p"))
    == ["Ben and Dev will go to packing once refunds can spare them."]
  expect tab.count(css(".in-hand .leaving")) == 2 and tab.count(css(".away")) == 0
  tab.click("Protect refunds")
  play_for(tab, 15)
  expect tab.count(css(".put-off p")) == 0 and tab.count(css(".away")) == 2
}

test "lending everyone during a rush makes no refund late, and nobody can be lent after the season" {
  set_time_limit(120s)
  tab = open_on_day(9)
  for worker in Worker.all { tab.click("Lend {worker.title} for an hour") }

  (_, late_refunds) = finish_season(tab)
  expect late_refunds == "0"
  tab.click("Dock")
  expect tab.count(css(".worker button:disabled")) == 4
}

test "the buttons and a lent worker's row fit a phone" {
  set_time_limit(120s)
  tab = open_tab("/")
  tab.resize(360, 740)
  tab.click("Lend Dev for an hour")
  play_for(tab, 20)
  tab.click("Lend Ana for an hour")
  for part in [css("html"), css(".worker"), css(".worker button"), css(".token"), css(".away")] {
    expect not tab.overflows_horizontally(part)
  }
}

test "a worker's card shows all its words at 560 pixels" {
  set_time_limit(120s)
  tab = open_tab("/")
  tab.click("Lend Dev for an hour")
  for _ in 0..2 { tab.click("Next day") }

  expect row_of(tab, :chi).starts_with("Espadrille 41")
    and row_of(tab, :ana).ends_with("Bench backed up")
  tab.resize(560, 900)
  expect not tab.overflows_horizontally(css(".token"))
}
