// The order in which cages are opened, and the shortages that each one is credited with.
import ./cages { Manifest, is_overdue }
import ./catalog { Sku }
import ./overrides { Overrides }
import ./shortages { Credit, Shortages }
import ./trust { Trust }

// Every cage in one lane comes before every cage in the next.
pub type Lane = overdue | picked | due_soon | started | by_value | held

// What the ranking goes by, apart from the shortages, which it uses up as it goes.
pub data Outlook { now: Int, overrides: Overrides, trust: Trust }

pub data Line { cage: Manifest, lane: Lane, credits: List<Credit>, trust_percent: Int }

// The credits are discounted by the chance that a label is wrong.
pub fn Line.value(self) -> Int {
  @credits.sum(credit => credit.worth()) * @trust_percent / 100
}

// Every parcel takes as long to open, so this is what a cage pays for the work. It's in cents.
pub fn Line.cents_per_parcel(self) -> Int { 100 * @value() / max(1, @cage.labels.size) }

pub spec fn declared(line: Line, sku: Sku) -> Int { line.cage.labels.count(label => label == sku) }

pub spec fn credited(line: Line, sku: Sku) -> Int {
  line.credits.count(credit => credit.sku == sku)
}

pub fn rank(cages: [Manifest], shortages: Shortages, outlook: Outlook) -> List<Line> {
  claim is_permutation(result.map(line => line.cage), cages)

  // No cage is ahead of an overdue one, unless it's overdue too.
  claim every later in 0..result.size {
    every earlier in 0..later {
      if is_overdue(result[later].cage.arrived, outlook.now) {
        is_overdue(result[earlier].cage.arrived, outlook.now)
      }
    }
  }

  // A cage is credited with all that it declares of what the cages ahead of it leave short.
  claim every at, line in result {
    every sku: Sku {
      left_short = max(0, shortages.of(sku) - result[..at].sum(ahead => declared(ahead, sku)))
      credited(line, sku) == min(declared(line, sku), left_short)
    }
  }

  // So the queue never promises more pairs of a size than are short.
  claim every sku: Sku { result.sum(line => credited(line, sku)) <= shortages.of(sku) }

  var lines = List<Line>(), unfilled = copy shortages
  for cage in in_order(cages, shortages, outlook) {
    lines.push(credit(cage, edit unfilled, outlook))
  }

  lines
}

fn in_order(cages: [Manifest], shortages: Shortages, outlook: Outlook) -> List<Manifest> {
  var ordered = List<Manifest>(), unfilled = copy shortages
  var waiting = cages.sorted_by(cage => (cage.arrived, cage.id))
  while not waiting.is_empty() {
    cage = waiting.remove(next_position(waiting, unfilled, outlook))
    _ = unfilled.fill_each(cage.labels)
    ordered.push(cage)
  }

  ordered
}

// A tie goes to the cage that's first in `waiting`, which is the oldest.
fn next_position(waiting: [Manifest], unfilled: Shortages, outlook: Outlook) -> Int {
  var best = 0, best_place = place(waiting[0], unfilled, outlook)
  for at in 1..waiting.size {
    candidate = place(waiting[at], unfilled, outlook)
    if candidate < best_place { (best, best_place) = (at, candidate) }
  }

  best
}

// A cage's lane, and then where it stands in that lane. Lower comes first.
fn place(cage: Manifest, unfilled: Shortages, outlook: Outlook) -> (Int, Int) {
  lane = lane_of(cage, outlook)
  match lane {
    :picked => (Int(lane), outlook.overrides.picked.find(cage.id) else panic("it was picked"))
    :by_value => {
      var trial = copy unfilled
      (Int(lane), -credit(cage, edit trial, outlook).cents_per_parcel())
    }
    else => (Int(lane), 0)
  }
}

fn lane_of(cage: Manifest, outlook: Outlook) -> Lane {
  if is_overdue(cage.arrived, outlook.now) { return :overdue }
  if outlook.overrides.picked.has(cage.id) { return :picked }
  if outlook.overrides.held.has(cage.id) { return :held }
  if cage.refunds_due() - outlook.now <= outlook.overrides.margin() { return :due_soon }
  if cage.taken > 0 { :started } else { :by_value }
}

fn credit(cage: Manifest, edit unfilled: Shortages, outlook: Outlook) -> Line {
  Line {
    cage,
    lane: lane_of(cage, outlook),
    credits: unfilled.fill_each(cage.labels),
    trust_percent: outlook.trust.percent(cage.source),
  }
}
