// What is on sale. The supplier sends nothing more this season, so only returns can refill it.
import ./catalog { Sku }
import ./shoes { Pair }
import ./tally { Tally }

pub type Shelf { pub readonly new_stock: Tally, pub readonly returned: Tally }

pub type Sale = new_pair | returned_pair | missed

pub fn Shelf.new(new_stock: Tally) -> Shelf {
  claim every sku: Sku {
    result.returned.of(sku) == 0 and result.new_stock.of(sku) == new_stock.of(sku)
  }

  Shelf { new_stock, returned: Tally() }
}

pub fn Shelf.on_sale(self, sku: Sku) -> Int { @new_stock.of(sku) + @returned.of(sku) }

// This is the only way onto the shelf, and it takes a Pair, which only an inspection can make.
pub fn Shelf.put(edit self, pair: Pair) {
  proved require pair.is_clean()
  claim every sku: Sku {
    @on_sale(sku) == old @on_sale(sku) + (if sku == pair.left.sku { 1 } else { 0 })
  }

  @returned.add(pair.sku())
}

// New stock sells first, so each sale of a returned pair is one that would have been missed.
pub fn Shelf.sell(edit self, wanted: Sku) -> Sale {
  claim (result == :missed) == (old @on_sale(wanted) == 0)
  claim (result == :new_pair) == (old @new_stock.of(wanted) > 0)
  claim every sku: Sku {
    @on_sale(sku) == old @on_sale(sku) - (if sku == wanted and result != :missed { 1 } else { 0 })
  }

  if @new_stock.take_one(wanted) { return :new_pair }
  if @returned.take_one(wanted) { :returned_pair } else { :missed }
}
