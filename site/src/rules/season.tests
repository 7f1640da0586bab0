test "a season's number decides everything in it" {
  expect Season(7) == Season(7)
  expect Season(7).cages != Season(8).cages
}

test "a season starts with a pile, and its cages and orders come in order" (number: SeasonNumber) {
  season = Season(number)
  expect season.cages.count(cage => cage.arrived < 0) >= 18
  expect season.cages.all(cage => 6 <= cage.parcels.size <= 10)
  expect season.cages == season.cages.sorted_by(cage => (cage.arrived, cage.id))
  expect season.orders == season.orders.sorted_by(order => order.minute)
}

test "the orders come close to the forecast" {
  season = Season(1)
  expect (season.orders.size - season.forecast.total()).abs() < season.forecast.total() / 10
}

fn percent_mislabeled(season: Season, source: Source) -> Int {
  parcels = season.cages.filter(cage => cage.source == source).flat_map(cage => cage.parcels)
  wrong = parcels.count(parcel => match parcel.contents {
    :one(_) => true
    :two(one, other) => shoes.inspect(one, other)?.sku() != parcel.label
  })

  100 * wrong / parcels.size
}

test "labels are sometimes wrong, and most often by post" {
  season = Season(1)
  expect 0 < percent_mislabeled(season, :store) < percent_mislabeled(season, :locker)
  expect percent_mislabeled(season, :locker) < percent_mislabeled(season, :post) < 50
}
