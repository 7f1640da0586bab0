import ./catalog { Sku, sizes }

const sku_count = 36

// A count of pairs for each style and size.
pub type Tally { counts: [Int; sku_count] = [0; sku_count] }
  claim every count in @counts { count >= 0 }

fn position(sku: Sku) -> Int { Int(sku.style) * sizes.size + sku.size - sizes[0] }

pub fn Tally.new() -> Tally {
  claim every sku: Sku { result.of(sku) == 0 }

  Tally {}
}

pub fn Tally.of(self, sku: Sku) -> Int { @counts[position(sku)] }

pub fn Tally.total(self) -> Int { @counts.sum() }

pub fn Tally.add(edit self, sku: Sku, pairs: Size = 1) {
  claim every other: Sku {
    @of(other) == old @of(other) + (if other == sku { pairs } else { 0 })
  }

  @counts[position(sku)] += pairs
}

// Returns false if there was none to take.
pub fn Tally.take_one(edit self, sku: Sku) -> Bool {
  claim result == (old @of(sku) > 0)
  claim every other: Sku {
    @of(other) == old @of(other) - (if result and other == sku { 1 } else { 0 })
  }

  if @of(sku) == 0 { return false }
  @counts[position(sku)] -= 1
  true
}
