import ../catalog { skus }
import ../samples { boot, one_cage, pair_of, sandal }

test "a wrong label opens the shortage again" {
  season = one_cage([Parcel { label: sandal, contents: pair_of(boot) }])
  expect [10, 15].map(minute => run_until(season, minute).shortages().of(sandal)) == [9, 10]
}

test "matched strays of every size take their shortage before a cage does" {
  for sku in skus {
    var season = one_cage(List.filled(6, Parcel { label: sku, contents: pair_of(sku) }))
    season.forecast = Tally()
    season.forecast.add(sku, 30)
    var dock = Dock(season, :console)
    dock.rack.shoes = pair_of(sku).shoes()

    // Of six orders, four are in the workers' hands. That leaves one for the strays and one for the
    // cage.
    plan = dock.plan()
    expect plan.pairing.size == 1 and plan.pairing[0].sku == sku and plan.pairing[0].worth > 0
    expect (plan.queue[0].cage.labels.size, plan.queue[0].credits.size) == (2, 1)
  }
}
