import ./shoes { Shoe }

test "new stock sells first, then returns, and then the sale is missed" {
  sku = Sku { style: :boot, size: 42 }
  var stock = Tally()
  stock.add(sku)
  var shelf = Shelf(stock)
  pair = shoes.inspect(Shoe { sku, side: :left }, Shoe { sku, side: :right }) else panic("a pair")
  shelf.put(pair)

  expect shelf.sell(Sku { ..sku, size: 41 }) == :missed
  expect shelf.sell(sku) == :new_pair
  expect shelf.sell(sku) == :returned_pair
  expect shelf.sell(sku) == :missed
}
