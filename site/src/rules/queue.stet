// The order in which cages are opened, and the shortages that each one is credited with.
import ./cages { Manifest, is_overdue }
import ./catalog { Sku }
import ./overrides { Overrides }
import ./shortages { Credit, Shortages }
import ./trust { Trust }

// A part of the ranking. The page's headings are the sections in sections.stet.
pub type Lane = overdue | rushed | picked | by_value | held

// Every cage in one lane comes before every cage in a lane with a higher number.
table lane_number(lane: Lane, protects_refunds: Bool) -> Size {
  :overdue  | _     => 0
  :rushed   | true  => 1
  :picked   | _     => 2
  :rushed   | false => 3
  :by_value | _     => 4
  :held     | _     => 5
}

pub spec fn comes_before(lane: Lane, other: Lane, protects_refunds: Bool) -> Bool {
  if (lane, other) == (:rushed, :picked) { return protects_refunds }
  if (lane, other) == (:picked, :rushed) { return not protects_refunds }
  Int(lane) < Int(other)
}

// What the ranking goes by, apart from the shortages, which it uses up as it goes. `last_tight` is
// the last refund deadline that's tight, if any is.
pub data Criteria { now: Int, overrides: Overrides, trust: Trust, last_tight: Int? = none }

pub data Line { cage: Manifest, lane: Lane, credits: List<Credit>, trust_percent: Int }

// The credits are discounted by the chance that a label is wrong.
pub fn Line.value(self) -> Int {
  @credits.sum(credit => credit.worth()) * @trust_percent / 100
}

// Every parcel takes as long to open, so this is what a cage pays for the work. It's in cents.
pub fn Line.cents_per_parcel(self) -> Int { 100 * @value() / max(1, @cage.labels.size) }

pub spec fn declared(line: Line, sku: Sku) -> Int { line.cage.labels.count(label => label == sku) }

pub spec fn credited(line: Line, sku: Sku) -> Int {
  line.credits.count(credit => credit.sku == sku)
}

pub fn rank(cages: [Manifest], shortages: Shortages, criteria: Criteria) -> List<Line> {
  claim is_permutation(result.map(line => line.cage), cages)
  claim is_in_lanes(result.map(line => line.cage), criteria)
  claim every line in result { line.lane == lane_for(line.cage, criteria) }
  claim is_credited_in_turn(result, shortages)
  claim if goes_by_age(shortages, criteria) {
    result.first()?.cage == cages.min_by(cage => (cage.arrived, cage.id))
  }

  // The queue never promises more pairs of a size than are short.
  claim every sku: Sku { result.sum(line => credited(line, sku)) <= shortages.of(sku) }

  credit_in_turn(in_order(cages, shortages, criteria), shortages, criteria)
}

// Nothing is short, picked or held, so there's only the cages' age to go by.
pub spec fn goes_by_age(shortages: Shortages, criteria: Criteria) -> Bool {
  (every sku: Sku { shortages.of(sku) == 0 })
    and criteria.overrides.picked.is_empty()
    and criteria.overrides.held.is_empty()
}

// Overdue cages have the first lane, so no cage is ahead of one unless it's overdue too.
pub spec fn is_in_lanes(cages: [Manifest], criteria: Criteria) -> Bool {
  every later in 0..cages.size {
    every earlier in 0..later { may_precede(cages[earlier], cages[later], criteria) }
  }
}

// Her picks are in her order, and the other lanes have the oldest first. This says nothing of the
// order by value.
pub spec fn may_precede(one: Manifest, other: Manifest, criteria: Criteria) -> Bool {
  (lane, other_lane) = (lane_for(one, criteria), lane_for(other, criteria))
  if lane != other_lane {
    return comes_before(lane, other_lane, criteria.overrides.protects_refunds)
  }

  picks = criteria.overrides.picked
  match lane {
    :picked => (picks.find(one.id) else 0) <= (picks.find(other.id) else 0)
    :by_value => true
    else => one.arrived <= other.arrived
  }
}

pub spec fn lane_for(cage: Manifest, criteria: Criteria) -> Lane {
  due = cage.arrived + 3 * 480
  is_rushed = criteria.last_tight is some(tight) and due <= tight
  if due < criteria.now { return :overdue }
  if is_rushed and criteria.overrides.protects_refunds { return :rushed }
  if criteria.overrides.picked.has(cage.id) { return :picked }
  if criteria.overrides.held.has(cage.id) { return :held }
  if is_rushed { :rushed } else { :by_value }
}

spec fn is_oldest_first(cages: [Manifest]) -> Bool {
  every later in 0..cages.size {
    every earlier in 0..later { cages[earlier].arrived <= cages[later].arrived }
  }
}

// Each cage is credited with as much as it declares of what the cages ahead of it leave short.
pub spec fn is_credited_in_turn(lines: [Line], shortages: Shortages) -> Bool {
  every at, line in lines {
    every sku: Sku {
      credited(line, sku) == min(declared(line, sku), left_short(lines[..at], shortages, sku))
    }
  }
}

spec fn left_short(ahead: [Line], shortages: Shortages, sku: Sku) -> Int {
  max(0, shortages.of(sku) - ahead.sum(line => declared(line, sku)))
}

fn credit_in_turn(cages: [Manifest], shortages: Shortages, criteria: Criteria) -> List<Line> {
  claim result.map(line => line.cage) == cages
  claim every line in result { line.lane == lane_for(line.cage, criteria) }
  claim is_credited_in_turn(result, shortages)
  claim every sku: Sku { result.sum(line => credited(line, sku)) <= shortages.of(sku) }

  var lines = List<Line>(), unfilled = copy shortages
  for cage in cages {
    invariant every sku: Sku { unfilled.of(sku) == left_short(lines, shortages, sku) }
    invariant every sku: Sku {
      lines.sum(line => credited(line, sku)) + unfilled.of(sku) == shortages.of(sku)
    }

    lines.push(credit(cage, edit unfilled, criteria))
  }

  lines
}

// A cage's value depends on what's left short by those ahead of it, so they're chosen one by one.
fn in_order(cages: [Manifest], shortages: Shortages, criteria: Criteria) -> List<Manifest> {
  claim is_permutation(result, cages)
  claim is_in_lanes(result, criteria)
  claim if goes_by_age(shortages, criteria) {
    result.first() == cages.min_by(cage => (cage.arrived, cage.id))
  }

  var ordered = List<Manifest>(), unfilled = copy shortages
  var waiting = cages.sorted_by(cage => (cage.arrived, cage.id))
  while not waiting.is_empty() {
    invariant is_permutation(ordered + waiting, cages)
    invariant every done in ordered {
      every other in waiting { may_precede(done, other, criteria) }
    }

    invariant if goes_by_age(shortages, criteria) {
      goes_by_age(unfilled, criteria)
        and (ordered + waiting).first() == cages.min_by(cage => (cage.arrived, cage.id))
    }

    cage = waiting.remove(next_position(waiting, unfilled, criteria))
    _ = unfilled.fill_each(cage.labels)
    ordered.push(cage)
  }

  ordered
}

// A tie goes to the cage that's first in `waiting`, which is the oldest.
fn next_position(waiting: [Manifest], unfilled: Shortages, criteria: Criteria) -> Int {
  proved require is_oldest_first(waiting)
  claim 0 <= result < waiting.size
  claim every other in waiting { may_precede(waiting[result], other, criteria) }
  claim if goes_by_age(unfilled, criteria) { result == 0 }

  var best = 0, best_place = place(waiting[0], unfilled, criteria)
  for at in 1..waiting.size {
    invariant 0 <= best < at and is_place_of(best_place, waiting[best], criteria)
    invariant every other in waiting[..at] { may_precede(waiting[best], other, criteria) }
    invariant if goes_by_age(unfilled, criteria) { best == 0 and best_place.1 == 0 }

    candidate = place(waiting[at], unfilled, criteria)
    if candidate < best_place { (best, best_place) = (at, candidate) }
  }

  best
}

// The number of a cage's lane, and then where it stands in that lane. Lower comes first.
fn place(cage: Manifest, unfilled: Shortages, criteria: Criteria) -> (Size, Int) {
  claim is_place_of(result, cage, criteria)
  claim if goes_by_age(unfilled, criteria) { result.1 == 0 }

  lane = lane_of(cage, criteria)
  number = lane_number(lane, criteria.overrides.protects_refunds)
  match lane {
    :picked => (number, criteria.overrides.picked.find(cage.id) else panic("it was picked"))
    :by_value => {
      // It's only being valued, so it mustn't use up the shortages yet.
      var left_over = copy unfilled
      (number, -credit(cage, edit left_over, criteria).cents_per_parcel())
    }
    else => (number, 0)
  }
}

spec fn is_place_of(found: (Size, Int), cage: Manifest, criteria: Criteria) -> Bool {
  lane = lane_for(cage, criteria)
  found.0 == lane_number(lane, criteria.overrides.protects_refunds) and match lane {
    :picked => criteria.overrides.picked.find(cage.id) == found.1
    :by_value => true
    else => found.1 == 0
  }
}

fn lane_of(cage: Manifest, criteria: Criteria) -> Lane {
  claim result == lane_for(cage, criteria)

  is_rushed = criteria.last_tight is some(tight) and cage.refunds_due() <= tight
  if is_overdue(cage.arrived, criteria.now) { return :overdue }
  if is_rushed and criteria.overrides.protects_refunds { return :rushed }
  if criteria.overrides.picked.has(cage.id) { return :picked }
  if criteria.overrides.held.has(cage.id) { return :held }
  if is_rushed { :rushed } else { :by_value }
}

fn credit(cage: Manifest, edit unfilled: Shortages, criteria: Criteria) -> Line {
  claim result.cage == cage and result.lane == lane_for(cage, criteria)
  claim every sku: Sku {
    credited(result, sku) == min(declared(result, sku), old unfilled.of(sku))
  }

  claim every sku: Sku {
    unfilled.of(sku) == old unfilled.of(sku) - credited(result, sku)
  }

  Line {
    cage,
    lane: lane_of(cage, criteria),
    credits: unfilled.fill_each(cage.labels),
    trust_percent: criteria.trust.percent(cage.source),
  }
}
