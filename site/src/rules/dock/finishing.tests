import ../samples { boot, one_cage, pair_of, sandal }
import ../shoes { Condition }

test "a dirty pair goes on sale only once it has been cleaned" {
  season = one_cage([Parcel { label: sandal, contents: pair_of(sandal, :dirty) }])
  expect [15, 30, 35].map(minute => run_until(season, minute).shelf.on_sale(sandal)) == [0, 0, 1]
}

test "what's in a parcel goes on sale, and not what its label says" {
  dock = run_until(one_cage([Parcel { label: sandal, contents: pair_of(boot) }]), 15)
  expect (dock.shelf.on_sale(sandal), dock.shelf.on_sale(boot)) == (0, 1)
  expect dock.surprises.size == 1 and dock.trust.percent(:post) == 72
}

test "strays from two parcels go on sale together, after pairing" {
  (left, right) = (Shoe { sku: sandal, side: :left }, Shoe { sku: sandal, side: :right })
  ruined = Shoe { ..left, condition: :ruined }
  season = one_cage([
    Parcel { label: sandal, contents: :two(left, left) },
    Parcel { label: sandal, contents: :two(ruined, right) },
  ])
  expect [20, 25].map(minute => run_until(season, minute).shelf.on_sale(sandal)) == [0, 1]
  later = run_until(season, 100)
  expect later.rack.shoes == [left] and later.ruined_shoes == 1 and later.jobs.is_empty()
}

test "strays are cleaned after pairing if either is dirty, and go on sale only then" {
  (left, right) = each(
    (Condition.dirty, Condition.clean),
    (Condition.clean, Condition.dirty),
    (Condition.dirty, Condition.dirty),
  )
  var season = one_cage([Parcel { label: boot, contents: pair_of(boot) }])
  season.strays = [
    Shoe { sku: sandal, side: :left, condition: left },
    Shoe { sku: sandal, side: :right, condition: right },
  ]
  expect [10, 25, 30].map(minute => run_until(season, minute).shelf.on_sale(sandal)) == [0, 0, 1]
  expect run_until(season, 10).job_of(:ana)?.work.station() == Station.cleaning
}
