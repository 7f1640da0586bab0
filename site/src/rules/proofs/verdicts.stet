part of verdicts

import ../dock { Dock }

// A parcel is judged "Not short" exactly when the dock isn't short of its size.
pub proof fn agrees_with_the_shelf(dock: Dock, place: Int) {
  claim if dock.plan() returns plan
      and 0 <= place < plan.queue.size
      and judge_parcels(plan, place) returns parcels {
    every parcel in parcels {
      (parcel.verdict == :not_short) == (dock.short_by(parcel.label) == 0)
    }
  }

  if dock.plan() returns plan and 0 <= place < plan.queue.size {
    prove every sku: Sku {
      if dock.short_by(sku) == 0 {
        every line in plan.queue { queue.credited(line, sku) == 0 }
      }
    }

    prove every sku: Sku {
      if dock.short_by(sku) == 0 { is_true_of(:not_short, plan, place, sku) }
    }

    prove every sku: Sku {
      if dock.short_by(sku) == 0 {
        every verdict: Verdict {
          if is_true_of(verdict, plan, place, sku) { verdict == :not_short }
        }
      }
    }

    prove every sku: Sku {
      if is_true_of(:not_short, plan, place, sku) and dock.short_by(sku) > 0 {
        queue.declared(plan.queue[place], sku) == 0
      }
    } by {
      first_parcel_is_credited(plan, sku, dock.short_by(sku), place + 1)
    }
  }
}

// If a size is short and no bench has it, the first cage that declares it is credited.
proof fn first_parcel_is_credited(plan: Plan, sku: Sku, short: Int, cages: Int) {
  require short > 0 and plan.shares_out(sku, short) and 0 <= cages <= plan.queue.size
  require steering.promised(plan.cleaning, sku) == 0 and steering.promised(plan.pairing, sku) == 0
  require every line in plan.queue[..cages] { queue.credited(line, sku) == 0 }
  claim plan.queue[..cages].sum(line => queue.declared(line, sku)) == 0

  if cages > 0 { first_parcel_is_credited(plan, sku, short, cages - 1) }
}
