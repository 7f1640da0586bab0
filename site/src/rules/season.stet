// Makes up a season from its number: the stock, the customers and the returns. Every dock in a
// comparison is given the same one.
import random { Rng }
import ./cages { Cage, Contents, Parcel, Source }
import ./catalog { ShoeSize, Sku, Style, sizes, skus }
import ./clock
import ./shoes { Condition, Shoe, Side }
import ./tally { Tally }

pub type SeasonNumber = Int where 1 <= it <= 9999, "Choose a season from 1 to 9999."

pub data Order { minute: Int, sku: Sku }

// `forecast` is how many orders each size should get over the whole season. The console knows that,
// but not the `orders` themselves. Those and the `cages` are in order of time. The `strays` are
// left over from before.
pub data Season {
  stock: Tally,
  forecast: Tally,
  strays: List<Shoe>,
  cages: List<Cage>,
  orders: List<Order>,
}

// The weekend's returns all land on this day.
pub const flood_day = 6

pub const truck_times = [1 * clock.hour, 4 * clock.hour, 6 * clock.hour]
const backlog_days = 2
const scarce_sizes_per_style = 2
const leftover_strays = 12

table orders_in_size(size: ShoeSize) -> Int {
  39 or 40 => 30
  38 or 41 => 24
  else     => 16
}

// The console isn't told these chances. It learns them from the parcels that it opens.
table chance_of_wrong_label(source: Source) -> F64 {
  :store  => 0.06
  :locker => 0.2
  :post   => 0.36
}

pub fn Season.new(number: SeasonNumber) -> Season {
  var rng = random.new(number), stock = Tally(), forecast = Tally()
  scarce = Style.all.flat_map(style => rng.sample(sizes, scarce_sizes_per_style)
    .map(size => Sku { style, size }))
  for sku in skus {
    is_scarce = scarce.has(sku)
    demand = orders_in_size(sku.size)
      * (if is_scarce { rng.between(110, 200) } else { rng.between(70, 110) }) / 100
    percent_covered = if is_scarce { rng.between(0, 15) } else { rng.between(80, 150) }
    forecast.add(sku, demand)
    stock.add(sku, demand * percent_covered / 100)
  }

  cages = draw_cages(edit rng)
  orders = draw_orders(edit rng, forecast)
  Season { stock, forecast, strays: draw_strays(edit rng), cages, orders }
}

pub fn Season.orders_at(self, minute: Int) -> List<Sku> {
  from = @orders.partition_point(order => order.minute < minute)
  to = @orders.partition_point(order => order.minute <= minute)
  @orders[from..to].map(order => order.sku)
}

fn draw_strays(edit rng: Rng) -> List<Shoe> {
  rng.sample(skus, leftover_strays).map(sku => Shoe { sku, side: pick(edit rng, Side.all) })
}

fn draw_orders(edit rng: Rng, forecast: Tally) -> List<Order> {
  var orders = List<Order>()
  for minute in clock.step_minutes..=clock.season_end by clock.step_minutes {
    for sku in skus {
      if rng.below(clock.season_end) < forecast.of(sku) * clock.step_minutes {
        orders.push(Order { minute, sku })
      }
    }
  }

  orders
}

// The trucks of the days before the season make the pile that it starts with.
fn draw_cages(edit rng: Rng) -> List<Cage> {
  var cages = List<Cage>()
  for day in (1 - backlog_days)..=clock.season_days {
    for time in truck_times {
      load = if day == flood_day { rng.between(7, 9) } else { rng.between(3, 4) }
      for _ in 0..load {
        cages.push(draw_cage(edit rng, cages.size + 1, clock.start_of_day(day) + time))
      }
    }
  }

  cages
}

// A cage is mixed, but leans toward one style.
fn draw_cage(edit rng: Rng, id: Int, arrived: Int) -> Cage {
  source = pick(edit rng, Source.all)
  leaning = pick(edit rng, Style.all)
  var parcels = List<Parcel>()
  for _ in 0..rng.between(6, 10) {
    style = if rng.chance(0.65) { leaning } else { pick(edit rng, Style.all) }
    label = Sku { style, size: pick(edit rng, sizes) }
    parcels.push(Parcel { label, contents: draw_contents(edit rng, label, source) })
  }

  Cage { id, source, arrived, parcels }
}

fn draw_contents(edit rng: Rng, label: Sku, source: Source) -> Contents {
  condition = if rng.chance(0.3) { Condition.dirty } else { Condition.clean }
  left = Shoe { sku: label, side: :left, condition }
  right = Shoe { ..left, side: :right }
  if not rng.chance(chance_of_wrong_label(source)) { return :two(left, right) }

  next_size = Sku { ..label, size: size_beside(edit rng, label.size) }
  anything = pick(edit rng, skus)
  either = pick(edit rng, [left, right])
  match rng.below(10) {
    0..=2 => :two(Shoe { ..left, sku: next_size }, Shoe { ..right, sku: next_size })
    3 => :two(Shoe { ..left, sku: anything }, Shoe { ..right, sku: anything })
    4..=5 => :two(left, Shoe { ..right, sku: next_size })
    6 => :two(either, either)
    7 => :two(Shoe { ..left, condition: :ruined }, right)
    else => :one(either)
  }
}

fn size_beside(edit rng: Rng, size: ShoeSize) -> ShoeSize {
  pick(edit rng, sizes.filter(other => (other - size).abs() == 1))
}

fn pick<T: Copy>(edit rng: Rng, choices: [T]) -> T { choices[rng.below(choices.size)] }
