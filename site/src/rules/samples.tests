// Small made-up cages and seasons, which the rules' tests share.
import ./cages { Cage, Contents, Parcel }
import ./catalog { Sku }
import ./season { Order, Season }
import ./shoes { Condition, Shoe }
import ./tally { Tally }

pub const sandal = Sku { style: :sandal, size: 39 }
pub const boot = Sku { style: :boot, size: 39 }

pub fn pair_of(sku: Sku, condition: Condition = :clean) -> Contents {
  :two(Shoe { sku, side: :left, condition }, Shoe { sku, side: :right, condition })
}

// The shelf is empty, and the sandals are in demand.
pub fn one_cage(parcels: List<Parcel>, orders: List<Order> = []) -> Season {
  var forecast = Tally()
  forecast.add(sandal, 50)
  cage = Cage { id: 1, source: :post, arrived: -100, parcels }
  Season { stock: Tally(), forecast, strays: [], cages: [cage], orders }
}

// Each of its parcels holds only a left boot, so opening them makes no work for the benches.
pub fn cage_of_strays(arrived: Int, parcels: Size, id: Int = 1) -> Cage {
  parcel = Parcel { label: boot, contents: :one(Shoe { sku: boot, side: :left }) }
  Cage { id, source: :post, arrived, parcels: List.filled(parcels, parcel) }
}
