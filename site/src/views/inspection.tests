import test_tabs { css, open_tab, role }
import ../rules/catalog { Sku }
import ../rules/clock
import ../rules/shoes { Shoe }
import ../rules/trial { Trial }

test "each kind of wrong parcel is put into words" {
  left = Shoe { sku: Sku { style: :boot, size: 39 }, side: :left }
  right = Shoe { ..left, side: :right }
  expect describe(:one(right)) == "only a right shoe"
  expect describe(:two(left, right)) == "a pair of Boot 39"
  expect describe(:two(left, left)) == "two left shoes"
  expect describe(:two(Shoe { ..left, condition: :ruined }, right))
    == "a ruined left shoe and its mate"
  expect describe(:two(left, Shoe { ..right, sku: Sku { style: :boot, size: 40 } }))
    == "a left 39 and a right 40"
}

test "nothing is known of the labels until parcels are opened" with test_tabs {
  tab = open_tab("/")
  expect tab.is_visible("0 parcels so far") and tab.count(css(".surprises li")) == 0
  expect tab.texts(css(".trust dd:not(.meter)")) == List.filled(3, "80% trusted")
  expect tab.count(css(".rack-shelf li")) == 12
}

test "the newest surprises come first, and the rack holds every stray" with test_tabs {
  tab = open_tab("/")
  tab.click("Next day")
  var trial = Trial(1)
  trial.run_until(clock.day)
  dock = trial.dock(:yours)

  newest = dock.surprises.reversed()[..4].map(surprise => surprise.parcel.label.title())
  expect tab.texts(css(".story b")) == newest
  expect tab.texts(css(".trust dd:not(.meter)"))
    == Source.all.map(source => "{dock.trust.percent(source)}% trusted")
  lefts = dock.rack.shoes.count(shoe => shoe.side == :left)
  expect tab.count(css(".rack-shelf li")) == dock.rack.shoes.size
  expect tab.texts(css(".rack-shelf li")).count(text => text.ends_with("L")) == lefts
}

test "each shelf of the rack is named, and an empty one says so" with test_tabs {
  tab = open_tab("/")
  expect tab.texts(css(".rack-shelf h3"))
    == ["Sandal", "Espadrille", "Sneaker", "Runner", "Loafer", "Boot"]
  expect tab.texts(css("[data-rack=loafer] > *")) == ["Loafer", "None"]
  expect tab.count(css(".rack-shelf p")) == 1 and tab.count(css(".marked")) == 0
}

test "a left and a right are marked for each pair that waits for pairing" with test_tabs {
  set_time_limit(120s)
  tab = open_tab("/")
  for _ in 1..7 { tab.click("Next day") }

  expect tab.count(css(".stray")) == 57 and tab.count(css(".stray.marked")) == 6
  expect tab.texts(css("[data-bench=pairing] small")) == ["3 pairs waiting"]
  expect tab.count(css("[data-rack=boot] .stray")) == 8
  expect tab.texts(css("[data-rack=boot] .marked")) == ["39L", "39R"]

  // A screen reader is told of the same shoes.
  expect tab.count(css(".stray[aria-label$=', can be paired now']")) == 6
  expect tab.count(role(:img, "Boot 39, right, can be paired now")) == 1
  expect tab.count(role(:img, "Boot 39, right")) == 1

  tab.resize(360, 740)
  expect not tab.overflows_horizontally(css(".rack"))
}
