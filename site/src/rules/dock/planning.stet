// Works out what the dock is short of, and shares that out among the work that's waiting.
part of dock

pub fn Dock.in_hand(self, sku: Sku) -> Int { @jobs.count(job => job.work.sku() == sku) }

// What's in a worker's hands counts as supply, or two workers would chase the same order.
pub spec fn Dock.short_by(self, sku: Sku) -> Int {
  on_shelf = @shelf.new_stock.of(sku) + @shelf.returned.of(sku)
  in_hands = @jobs.count(job => match job.work {
    :opening(opening) => opening.parcel.label == sku
    :cleaning(pair) => pair.left.sku == sku
    :pairing(left, _) => left.sku == sku
  })

  max(0, expected_orders(@forecast, sku, @now) - on_shelf - in_hands)
}

pub fn Dock.shortages(self) -> Shortages {
  claim every sku: Sku { result.of(sku) == @short_by(sku) }

  Shortages(@now, @forecast, sku => @shelf.on_sale(sku) + @in_hand(sku))
}

// The plan between steps, which is the one that the page shows.
pub fn Dock.plan(self) -> Plan {
  claim result == @plan_from(@now + 5)

  @plan_from(@next_step())
}

// `start` is when a worker with no job begins, which decides what's rushed.
fn Dock.plan_from(self, start: Int) -> Plan {
  // The plan has all the work that's waiting on this dock, and nothing else.
  claim result.now == @now and result.protects_refunds == @overrides.protects_refunds
  claim is_permutation(result.queue.map(line => line.cage), @manifests())
  claim result.cleaning.map(pair => pair.sku) == @dirty.map(pair => pair.left.sku)
  claim every sku: Sku {
    steering.pairs_waiting(result.pairing, sku) == @rack.pairs_of(sku)
  }

  spec ranked_by = @criteria(start)
  claim queue.is_in_lanes(result.queue.map(line => line.cage), ranked_by)
  claim every line in result.queue { line.lane == queue.lane_for(line.cage, ranked_by) }
  claim every sku: Sku { result.shares_out(sku, @short_by(sku)) }
  claim every sku: Sku { result.promises(sku) <= @short_by(sku) }

  // If one cage would fill a shortage, no cage behind it is credited with any of that.
  claim every sku: Sku {
    every later in 0..result.queue.size {
      every first in 0..later {
        if queue.declared(result.queue[first], sku) >= @short_by(sku) {
          queue.credited(result.queue[later], sku) == 0
        }
      }
    }
  }

  criteria = @criteria(start)
  Plan(@manifests(), @dirty.map(pair => pair.sku()), @rack.matched(), @shortages(), criteria)
}

fn Dock.criteria(self, start: Int) -> Criteria {
  claim (result.now, result.overrides) == (@now, @overrides)
  claim result.last_tight == @last_tight(start)

  Criteria { now: @now, overrides: @overrides, trust: @trust, last_tight: @last_tight(start) }
}

fn Dock.manifests(self) -> List<Manifest> {
  claim result.size == @cages.size
  claim every at, cage in @cages { result[at].describes(cage) }

  @cages.map(cage => cage.manifest())
}
