// The rack where single shoes wait for a mate.
import ./catalog { Sku }
import ./shoes { Shoe, Side }
import ./tally { Tally }

pub data Rack { shoes: List<Shoe> = [] }

pub spec fn Rack.pairs_of(self, sku: Sku) -> Int {
  min(singles(@shoes, sku, :left), singles(@shoes, sku, :right))
}

spec fn singles(shoes: [Shoe], sku: Sku, side: Side) -> Int {
  shoes.count(shoe => shoe.sku == sku and shoe.side == side)
}

// One entry for each pair that could be made. No shoe is counted in two of them.
pub fn Rack.matched(self) -> List<Sku> {
  claim every sku: Sku { result.count(pair => pair == sku) == @pairs_of(sku) }

  var rights = Tally(), found = List<Sku>()
  for shoe in @shoes {
    if shoe.side == :right { rights.add(shoe.sku) }
  }

  for at, shoe in @shoes {
    invariant every sku: Sku {
      found.count(pair => pair == sku)
          == min(singles(@shoes[..at], sku, :left), singles(@shoes, sku, :right))
        and rights.of(sku) == singles(@shoes, sku, :right) - found.count(pair => pair == sku)
    }

    if shoe.side == :left and rights.take_one(shoe.sku) { found.push(shoe.sku) }
  }

  found
}

pub fn Rack.take_shoe(edit self, sku: Sku, side: Side) -> Shoe? {
  @shoes.remove(try @shoes.find_where(shoe => shoe.sku == sku and shoe.side == side))
}

test "two lefts and a right make one pair, and different sizes make none" {
  left = Shoe { sku: Sku { style: :boot, size: 39 }, side: :left }
  right = Shoe { ..left, side: :right }
  larger = Shoe { ..right, sku: Sku { style: :boot, size: 40 } }
  expect Rack { shoes: [left, right, left, larger] }.matched() == [left.sku]
  expect Rack { shoes: [left, left, larger] }.matched().is_empty()
}
