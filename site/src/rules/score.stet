// The figures by which docks are compared.
import ./cages { refund_promise }
import ./clock
import ./dock { Dock }

// The waits are in working minutes.
pub data Score {
  recovered_dollars: Int,
  pairs_resold: Int,
  orders_missed: Int,
  refunds_paid: Int,
  average_wait: Int,
  longest_wait: Int,
  late_refunds: Int,
}

pub fn Score.new(dock: Dock) -> Score {
  waits = refund_waits(dock)
  Score {
    recovered_dollars: dock.books.recovered_dollars(),
    pairs_resold: dock.books.resold.total(),
    orders_missed: dock.books.missed.total(),
    refunds_paid: dock.books.refund_waits.size,
    average_wait: if waits.is_empty() { 0 } else { waits.sum() / waits.size },
    longest_wait: waits.max() else 0,
    late_refunds: waits.count(wait => wait > refund_promise),
  }
}

// An unpaid refund counts for as long as it has waited so far. Otherwise a dock could look quick by
// never opening its oldest cages.
fn refund_waits(dock: Dock) -> List<Int> {
  var waits = copy dock.books.refund_waits
  for cage in dock.cages { waits.grow_by(cage.parcels.size, dock.now - cage.arrived) }

  for job in dock.jobs {
    if job.work is :opening(opening) { waits.push(dock.now - opening.arrived) }
  }

  waits
}

pub const band_minutes = clock.day / 2

// How many refunds took up to half a day, up to a day, and so on. The last band has the late ones.
pub fn wait_bands(dock: Dock) -> List<Int> {
  late_band = refund_promise / band_minutes
  var bands = List.filled(late_band + 1, 0)
  for wait in refund_waits(dock) { bands[((wait - 1) / band_minutes).clamp(0, late_band)] += 1 }

  bands
}
