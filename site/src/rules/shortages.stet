// Which sizes will sell out soon, and what one more pair of each would be worth.
import ./catalog { Sku, skus }
import ./clock
import ./tally { Tally }

pub const look_ahead = 2 * clock.day

// What one pair is credited with. `sale` is the price of the order that it would rescue, and
// `markdown` is how much of that price will be gone by the end of the look-ahead.
pub data Credit { sku: Sku, sale: Int, markdown: Int }

pub fn Credit.worth(self) -> Int { @sale + @markdown }

// `unfilled` counts the orders expected within the look-ahead that no pair has been found for.
pub type Shortages { now: Int, forecast: Tally, unfilled: Tally }

// Nobody orders after the season, so the look-ahead shrinks as that ends.
fn horizon(now: Int) -> Int { min(now + look_ahead, clock.season_end) }

// The orders that should come within the look-ahead, to the nearest one.
pub fn expected_orders(forecast: Tally, sku: Sku, now: Int) -> Int {
  // The look-ahead is two days of 480 minutes, and the forecast is for ten. A half is rounded up.
  spec minutes = min(2 * 480, 10 * 480 - now)
  claim if minutes >= 0 { -2400 < result * 4800 - forecast.of(sku) * minutes <= 2400 }

  (forecast.of(sku) * (horizon(now) - now) + clock.season_end / 2) / clock.season_end
}

pub fn Shortages.new(now: Int, forecast: Tally, supply: fn(Sku) -> Int) -> Shortages {
  claim every sku: Sku {
    result.of(sku) == max(0, expected_orders(forecast, sku, now) - supply(sku))
  }

  var unfilled = Tally()
  for sku in skus {
    unfilled.add(sku, max(0, expected_orders(forecast, sku, now) - supply(sku)))
  }

  Shortages { now, forecast, unfilled }
}

pub fn Shortages.of(self, sku: Sku) -> Int { @unfilled.of(sku) }

// Gives one pair the earliest order that's unfilled, so that no other pair can be credited with it.
pub fn Shortages.fill(edit self, sku: Sku) -> Credit? {
  claim (result is not none) == (old @of(sku) > 0)
  claim if result is some(credit) { credit.sku == sku and credit.worth() > 0 }
  claim every other: Sku {
    @of(other) == old @of(other) - (if result is not none and other == sku { 1 } else { 0 })
  }

  orders_before = expected_orders(@forecast, sku, @now) - @of(sku)
  if not @unfilled.take_one(sku) { return none }

  // Orders are taken to come evenly, each in the middle of its share of the time.
  wait = (2 * orders_before + 1) * clock.season_end / (2 * @forecast.of(sku))
  sale = sku.style.price_at(min(@now + wait, horizon(@now)))
  Credit { sku, sale, markdown: sale - sku.style.price_at(horizon(@now)) }
}

// Credits each of these pairs in turn, for as long as its size is short.
pub fn Shortages.fill_each(edit self, pairs: [Sku]) -> List<Credit> {
  claim every sku: Sku {
    result.count(credit => credit.sku == sku) == min(pairs.count(pair => pair == sku), old @of(sku))
  }

  claim every sku: Sku {
    @of(sku) == old @of(sku) - result.count(credit => credit.sku == sku)
  }

  var credits = List<Credit>()
  for pair in pairs {
    if @fill(pair) is some(credit) { credits.push(credit) }
  }

  credits
}
