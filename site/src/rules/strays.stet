// The rack where single shoes wait for a mate.
import ./catalog { Sku }
import ./shoes { Shoe, Side }
import ./tally { Tally }

pub data Rack { shoes: List<Shoe> = [] }

pub spec fn Rack.pairs_of(self, sku: Sku) -> Int {
  min(singles(@shoes, sku, :left), singles(@shoes, sku, :right))
}

spec fn singles(shoes: [Shoe], sku: Sku, side: Side) -> Int {
  shoes.count(shoe => shoe.sku == sku and shoe.side == side)
}

// One entry for each pair that could be made. No shoe is counted in two of them.
pub fn Rack.matched(self) -> List<Sku> {
  claim every sku: Sku { result.count(pair => pair == sku) == @pairs_of(sku) }

  var rights = Tally(), found = List<Sku>()
  for shoe in @shoes {
    if shoe.side == :right { rights.add(shoe.sku) }
  }

  for at, shoe in @shoes {
    invariant every sku: Sku {
      found.count(pair => pair == sku)
          == min(singles(@shoes[..at], sku, :left), singles(@shoes, sku, :right))
        and rights.of(sku) == singles(@shoes, sku, :right) - found.count(pair => pair == sku)
    }

    if shoe.side == :left and rights.take_one(shoe.sku) { found.push(shoe.sku) }
  }

  found
}

pub data Stray { shoe: Shoe, can_be_paired: Bool }

spec fn marks(strays: [Stray], sku: Sku, side: Side) -> Int {
  strays.count(stray => stray.can_be_paired and stray.shoe.sku == sku and stray.shoe.side == side)
}

// Every shoe on the rack, with one left and one right marked for each pair that could be made.
pub fn Rack.marked(self) -> List<Stray> {
  claim result.map(stray => stray.shoe) == @shoes
  claim every sku: Sku {
    every side: Side { marks(result, sku, side) == @pairs_of(sku) }
  }

  var lefts = Tally()
  pairs = @matched()
  for at, pair in pairs {
    invariant every sku: Sku { lefts.of(sku) == pairs[..at].count(other => other == sku) }

    lefts.add(pair)
  }

  var rights = copy lefts, strays = List<Stray>()
  for at, shoe in @shoes {
    invariant every sku: Sku {
      marks(strays, sku, :left) == min(singles(@shoes[..at], sku, :left), @pairs_of(sku))
        and marks(strays, sku, :right) == min(singles(@shoes[..at], sku, :right), @pairs_of(sku))
        and lefts.of(sku) == @pairs_of(sku) - marks(strays, sku, :left)
        and rights.of(sku) == @pairs_of(sku) - marks(strays, sku, :right)
    }

    edit unmarked = if shoe.side == :left { lefts } else { rights }
    strays.push(Stray { shoe, can_be_paired: unmarked.take_one(shoe.sku) })
  }

  strays
}

pub fn Rack.take_shoe(edit self, sku: Sku, side: Side) -> Shoe? {
  @shoes.remove(try @shoes.find_where(shoe => shoe.sku == sku and shoe.side == side))
}

test "two lefts and a right make one pair, and different sizes make none" {
  left = Shoe { sku: Sku { style: :boot, size: 39 }, side: :left }
  right = Shoe { ..left, side: :right }
  larger = Shoe { ..right, sku: Sku { style: :boot, size: 40 } }
  expect Rack { shoes: [left, right, left, larger] }.matched() == [left.sku]
  expect Rack { shoes: [left, left, larger] }.matched().is_empty()
}

test "of two lefts and a right, only the left that has waited longer is marked with the right" {
  left = Shoe { sku: Sku { style: :boot, size: 39 }, side: :left }
  right = Shoe { ..left, side: :right }
  larger = Shoe { ..right, sku: Sku { style: :boot, size: 40 } }
  expect Rack { shoes: [larger, left, left, right] }.marked().map(stray => stray.can_be_paired)
    == [false, true, false, true]
}
