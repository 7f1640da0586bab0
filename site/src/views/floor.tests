import test_tabs { css, open_tab, role, wait }
import ../rules/catalog { skus }
import ../rules/clock
import ../rules/trial { Trial }

with test_tabs

test "the workers start on the best parcels of the best cage" {
  tab = open_tab("/")
  expect tab.texts(css(".in-hand b")) == ["Boot 37", "Sandal 40", "Sandal 41", "Sandal 40"]
  expect tab.texts(css(".in-hand small")) == List.filled(4, "Best value")
  expect tab.texts(css(".bench small")) == ["Cage 2 is next", "0 pairs waiting", "0 pairs waiting"]

  // Cage 2 has $486 in six parcels, and a worker opens four in an hour.
  expect tab.texts(css(".station small")) == ["$324 an hour", "$0 an hour", "$0 an hour"]
}

test "a posted worker finishes the parcel in hand, and then waits at the station until freed" {
  tab = open_tab("/")
  tab.type("Post Ben", "Pairing")
  expect tab.has_text(css("[data-worker=ben] .token"), "Opening")
  expect (tab.attribute(css("[data-worker=ben] .token"), "style") else "").contains("left: 0%")
  tab.click("Play")
  wait(1600ms)
  expect tab.texts(css("[data-worker=ben] small")) == ["Nothing to do"]
  expect (tab.attribute(css("[data-worker=ben] .token"), "style") else "").contains("left: 66.6")
  tab.type("Post Ben", "Auto")
  wait(500ms)
  expect tab.count(css(".idle")) == 0
}

test "overdue refunds take every worker from their post, even with refunds unprotected" {
  tab = open_tab("/")
  tab.click("Protect refunds")
  for name in ["Ana", "Ben", "Chi", "Dev"] { tab.type("Post {name}", "Pairing") }

  // The first press stops at the warning.
  for _ in 0..2 { tab.click("Next day") }

  expect tab.count(css(".idle")) == 4
  tab.click("Play")
  wait(6600ms)
  expect tab.texts(css(".in-hand small")) == List.filled(4, "Refunds overdue")
}

test "each bench shows the pairs that are waiting at it, and colors those that are short" {
  tab = open_tab("/")
  for name in ["Ana", "Ben", "Chi", "Dev"] { tab.type("Post {name}", "Opening") }

  tab.click("Next day")
  var trial = Trial(1)
  for worker in Worker.all { trial.apply(:post(worker, :opening)) }

  trial.run_until(clock.day)
  dock = trial.dock(:yours)
  (dirty, matched) = (dock.dirty.size, dock.rack.matched().size)
  expect dirty > matched > 1
  expect tab.texts(css(".bench small"))[1..] == ["{dirty} pairs waiting", "{matched} pairs waiting"]

  short =
    skus.sum(sku => min(dock.dirty.count(pair => pair.sku() == sku), dock.shortages().of(sku)))
  expect short > 0 and tab.count(css("[data-bench=cleaning] .not-short")) == dirty - short
}

test "the keyboard can find out which pairs are waiting at a bench" {
  tab = open_tab("/")
  tab.click("Next day")
  var trial = Trial(1)
  trial.run_until(clock.day)
  dirty = trial.dock(:yours).dirty.map(pair => pair.sku())

  tab.press_in("Post Dev", "tab")
  wait(1s)
  tip = tab.texts(role(:tooltip)).join("")
  expect dirty.size > 1 and skus.all(sku => tip.contains(sku.title()) == dirty.has(sku))
}

test "a bench's tooltip counts each size once" {
  boot = Waiting { sku: skus[35], worth: 160 }
  expect contents([boot, Waiting { sku: skus[0], worth: 0 }, boot]) == "Boot 42 ×2 and Sandal 37"
}

test "a worker's job and reason aren't cut off on a phone" {
  set_time_limit(120s)
  tab = open_tab("/")
  tab.resize(360, 740)
  for _ in 0..2 { tab.click("Next day") }

  expect tab.texts(css(".in-hand small")).has("Bench backed up")
  expect not tab.overflows_horizontally(css(".token"))
}
