import test_tabs { css, open_tab }
import ../rules/catalog { skus }
import ../rules/clock
import ../rules/trial { Trial }

with test_tabs

test "a size is short by its orders, less what's on sale and in hand" {
  tab = open_tab("/")
  expect tab.texts(css("[data-sku=sandal-41] > *")) == ["2", "4 short"]
  expect tab.is_visible("Sandal 41: 2 on sale, 1 in workers' hands, 7 expected to sell")
  expect tab.texts(css("[data-sku=sandal-42] > *")) == ["15"]
  expect tab.texts(css(".sold-out small")) == ["5 short", "4 short"]
}

test "the shelf is her dock's, and its prices follow the markdowns" {
  tab = open_tab("/")
  expect tab.texts(css("[data-style=sandal] div > *")) == ["Sandal $120", "$84 from day 3"]
  tab.click("Next day")
  tab.click("Next day")
  expect tab.texts(css("[data-style=sandal] div > *")) == ["Sandal $84", "$48 from day 6"]

  var trial = Trial(1)
  trial.run_until(2 * clock.day)
  expect tab.texts(css(".size b")) == skus.map(sku => "{trial.dock(:yours).shelf.on_sale(sku)}")
}

test "pressing a size picks it out in the cages" {
  tab = open_tab("/")
  tab.click(css("[data-sku=espadrille-40]"))
  expect tab.is_visible("7 parcels labeled Espadrille 40")
  expect tab.texts(css(".wire-cage .parcel:not(.faded)")) == List.filled(7, "40")
  tab.click("Stop finding")
  expect tab.count(css(".faded")) == 0
}

test "a shortage of two digits stays inside its cell on a phone" {
  set_time_limit(120s)
  tab = open_tab("/")
  tab.resize(360, 740)
  for _ in 0..3 { tab.click("Next day") }

  expect tab.texts(css(".size small")).any(note => note.size == "10 short".size)
  expect not tab.overflows_horizontally(css(".size"))
}
