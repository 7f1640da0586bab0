const sandal = Sku { style: :sandal, size: 39 }
const boot = Sku { style: :boot, size: 39 }

// Each of the two sizes gets two orders a day, which should come at 10:00 and 14:00.
fn shortages_at(now: Int, on_hand: Int) -> Shortages {
  var forecast = Tally()
  forecast.add(sandal, 20)
  forecast.add(boot, 20)
  Shortages(now, forecast, _ => on_hand)
}

test "a shortage is two days of orders, less what's on hand" {
  expect [0, 1, 4, 9].map(on_hand => shortages_at(0, on_hand).of(boot)) == [4, 3, 0, 0]
  expect shortages_at(0, 0).of(Sku { ..boot, size: 40 }) == 0
}

test "no order is expected after the season" {
  expect shortages_at(clock.start_of_day(10), 0).of(boot) == 2
  expect shortages_at(clock.season_end, 0).of(boot) == 0
}

test "a pair that would sell before a markdown is worth more than one that would sell after it" {
  var shortages = shortages_at(clock.start_of_day(2), 0)
  credits = shortages.fill_each(List.filled(5, sandal))
  expect credits.map(credit => (credit.sale, credit.markdown))
    == [(120, 36), (120, 36), (84, 0), (84, 0)]
}

test "stock on hand takes the earliest orders" {
  var shortages = shortages_at(clock.start_of_day(2), 2)
  expect shortages.fill(sandal)?.worth() == 84
  expect shortages.fill(boot)?.worth() == 160
}
