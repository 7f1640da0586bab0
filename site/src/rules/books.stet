// What a dock has earned and lost, and how long its refunds took.
import ./catalog { Sku, Style }
import ./shelf { Sale }
import ./tally { Tally }

// `recovered` has the dollars from returned pairs for each style, and `refund_waits` has the
// minutes that each paid refund took.
pub type Books {
  recovered: Map<Style, Int> = Map(),
  pub readonly resold: Tally = Tally(),
  pub readonly missed: Tally = Tally(),
  pub readonly refund_waits: List<Int> = [],
}

pub fn Books.new() -> Books { Books {} }

pub fn Books.record_order(edit self, sku: Sku, sale: Sale, minute: Int) {
  match sale {
    :new_pair => {}
    :missed => @missed.add(sku)
    :returned_pair => {
      @resold.add(sku)
      @recovered.get_or_insert(sku.style, 0) += sku.style.price_at(minute)
    }
  }
}

pub fn Books.record_refund(edit self, waited: Int) { @refund_waits.push(waited) }

pub fn Books.recovered_in(self, style: Style) -> Int { @recovered.get(style) else 0 }

pub fn Books.recovered_dollars(self) -> Int { Style.all.sum(style => @recovered_in(style)) }
