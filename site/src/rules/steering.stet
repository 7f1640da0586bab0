// Decides what a free worker does next.
import ./cages { Manifest, is_overdue }
import ./catalog { Sku }
import ./deadlines { Deadline }
import ./overrides { Station }
import ./queue { Line, Criteria }
import ./shortages { Shortages }

part proofs/steering

// A bench with this many pairs waiting is backed up, and gets a worker even if none of them is
// short.
pub const cleaning_limit = 16
pub const pairing_limit = 4

// A pair that's waiting at the cleaning or the pairing bench. It's worth 0 if its size isn't short.
pub data Waiting { sku: Sku, worth: Int }

// All the work on the dock, with the shortages shared out among it.
pub data Plan {
  now: Int,
  protects_refunds: Bool,
  cleaning: List<Waiting>,
  pairing: List<Waiting>,
  queue: List<Line>,
}

pub type Task = open(cage: Manifest, label: Sku) | clean(Sku) | pair(Sku)

pub table Reason | title: Str {
  overdue        | "Refunds overdue"
  posted         | "Posted by you"
  picked         | "Your pick"
  rushed         | "Rushed"
  backed_up      | "Bench backed up"
  best_value     | "Best value"
  next_in_line   | "Next in line"
}

pub data Choice { task: Task, reason: Reason }

pub spec fn opens_overdue(choice: Choice?, now: Int) -> Bool {
  choice is some(chosen) and chosen.task is :open(cage, _) and is_overdue(cage.arrived, now)
}

// Pairs at the benches have been seen, so they take their shortages before any label can.
pub fn Plan.new(
  cages: [Manifest],
  dirty: [Sku],
  matched: [Sku],
  shortages: Shortages,
  criteria: Criteria,
) -> Plan {
  claim result.now == criteria.now
    and result.protects_refunds == criteria.overrides.protects_refunds
  claim is_permutation(result.queue.map(line => line.cage), cages)
  claim queue.is_in_lanes(result.queue.map(line => line.cage), criteria)
  claim every line in result.queue { line.lane == queue.lane_for(line.cage, criteria) }
  claim result.cleaning.map(pair => pair.sku) == dirty
  claim result.pairing.map(pair => pair.sku) == matched
  claim every sku: Sku { result.shares_out(sku, shortages.of(sku)) }

  // Between them, the benches and the cages never promise more pairs of a size than are short.
  claim every sku: Sku { result.promises(sku) <= shortages.of(sku) }

  var unfilled = copy shortages
  cleaning = credit_bench(dirty, edit unfilled)
  pairing = credit_bench(matched, edit unfilled)
  Plan {
    now: criteria.now,
    protects_refunds: criteria.overrides.protects_refunds,
    cleaning,
    pairing,
    queue: queue.rank(cages, unfilled, criteria),
  }
}

// The cleaning bench, the pairing bench and then each cage in turn is credited with as many pairs
// as it has, of what those before it leave short.
pub spec fn Plan.shares_out(self, sku: Sku, short: Int) -> Bool {
  (dirty, matched) = (pairs_waiting(@cleaning, sku), pairs_waiting(@pairing, sku))
  (@cleaning + @pairing).all(waiting => waiting.worth >= 0)
    and promised(@cleaning, sku) == min(dirty, short)
    and promised(@pairing, sku) == min(matched, max(0, short - dirty))
    and every at, line in @queue {
      queue.credited(line, sku) == min(
        queue.declared(line, sku),
        max(0, short - dirty - matched - @queue[..at].sum(ahead => queue.declared(ahead, sku))),
      )
    }
}

pub spec fn Plan.promises(self, sku: Sku) -> Int {
  promised(@cleaning, sku) + promised(@pairing, sku) + @queue.sum(line => queue.credited(line, sku))
}

pub spec fn pairs_waiting(bench: [Waiting], sku: Sku) -> Int {
  bench.count(waiting => waiting.sku == sku)
}

pub spec fn promised(bench: [Waiting], sku: Sku) -> Int {
  bench.count(waiting => waiting.sku == sku and waiting.worth != 0)
}

fn credit_bench(pairs: [Sku], edit unfilled: Shortages) -> List<Waiting> {
  claim every sku: Sku {
    promised(result, sku) == min(pairs_waiting(result, sku), old unfilled.of(sku))
      and promised(result, sku) + unfilled.of(sku) == old unfilled.of(sku)
  }

  claim result.map(pair => pair.sku) == pairs
  claim every waiting in result { waiting.worth >= 0 }

  var bench = List<Waiting>()
  for sku in pairs {
    bench.push(Waiting { sku, worth: unfilled.fill(sku)?.worth() else 0 })
  }

  bench
}

pub spec fn Plan.has_work_at(self, station: Station) -> Bool {
  match station {
    :opening => @queue.size > 0
    :cleaning => @cleaning.size > 0
    :pairing => @pairing.size > 0
  }
}

pub spec fn Plan.offers(self, task: Task) -> Bool {
  match task {
    :open(cage, label) => @queue.first() is some(line)
      and line.cage == cage
      and (queue.declared(line, label) > 0 or queue.credited(line, label) > 0)
    :clean(sku) => pairs_waiting(@cleaning, sku) > 0
    :pair(sku) => pairs_waiting(@pairing, sku) > 0
  }
}

// `post` is where the supervisor has put this worker. Only an overdue refund moves them from there,
// or a rush while refunds are protected.
pub fn Plan.choose(self, post: Station?) -> Choice? {
  claim if result is some(choice) { @offers(choice.task) }

  // A worker is left idle only if there's nothing for them to do.
  claim if result is none {
    every station: Station {
      if post is none or post == station { not @has_work_at(station) }
    }
  }

  claim if @queue.first() is some(line) and is_overdue(line.cage.arrived, @now) {
    opens_overdue(result, @now)
  }

  claim if @queue.first() is some(line)
      and line.lane == :rushed
      and not is_overdue(line.cage.arrived, @now)
      and (@protects_refunds or post is none) {
    result is some(choice) and choice.task is :open(_, _) and choice.reason == :rushed
  }

  first: read Line? = @queue.first()
  if first is some(line) and is_overdue(line.cage.arrived, @now) {
    return @choose_at(:opening, :overdue)
  }

  if first?.lane == :rushed and @protects_refunds { return @choose_at(:opening, :rushed) }
  if post is some(station) { return @choose_at(station, :posted) }
  if first?.lane == :picked { return @choose_at(:opening, :picked) }
  if first?.lane == :rushed { return @choose_at(:opening, :rushed) }
  if @cleaning.size >= cleaning_limit { return @choose_at(:cleaning, :backed_up) }
  if @pairing.size >= pairing_limit { return @choose_at(:pairing, :backed_up) }

  // A tie goes to opening, since that also pays a refund.
  with_work = Station.all.filter(station => @task_at(station) is not none)
  best = try with_work.min_by(station => -@dollars_an_hour(station))
  @choose_at(best, if @dollars_an_hour(best) > 0 { :best_value } else { :next_in_line })
}

// What the next work at a station should earn.
pub fn Plan.dollars_an_hour(self, station: Station) -> Int {
  cents = match station {
    :opening => @queue.first()?.cents_per_parcel() else 0
    :cleaning => 100 * (best_of(@cleaning)?.worth else 0)
    :pairing => 100 * (best_of(@pairing)?.worth else 0)
  }

  cents * 60 / station.minutes / 100
}

fn Plan.choose_at(self, station: Station, reason: Reason) -> Choice? {
  Choice { task: try @task_at(station), reason }
}

fn Plan.task_at(self, station: Station) -> Task? {
  match station {
    :opening => {
      line = try @queue.first()
      :open(line.cage, best_label(line))
    }
    :cleaning => :clean((try best_of(@cleaning)).sku)
    :pairing => :pair((try best_of(@pairing)).sku)
  }
}

// Within a cage, the parcel that's worth most is opened first.
fn best_label(line: Line) -> Sku {
  line.credits.min_by(credit => -credit.worth())?.sku else line.cage.labels[0]
}

// A tie goes to the pair that has waited longest.
fn best_of(bench: [Waiting]) -> Waiting? { bench.min_by(waiting => -waiting.worth) }

// Shares out the workers as the console does, but knows nothing of shortages, prices or overrides.
// So the two docks differ only in going by value.
pub fn oldest_first(
  cages: [Manifest],
  dirty: [Sku],
  matched: [Sku],
  refunds: [Deadline],
  now: Int,
) -> Choice? {
  claim if cages.any(cage => is_overdue(cage.arrived, now)) { opens_overdue(result, now) }
  claim if result is some(choice) and choice.task is :open(chosen, _) {
    every cage in cages { chosen.arrived <= cage.arrived }
  }

  claim (result is none) == (cages.is_empty() and dirty.is_empty() and matched.is_empty())
  claim if result is some(choice) {
    match choice.task {
      :open(cage, label) => cages.has(cage) and cage.labels.first() == label
      :clean(sku) => dirty.first() == sku
      :pair(sku) => matched.first() == sku
    }
  }

  spec is_pressed = cages.any(cage => is_overdue(cage.arrived, now))
    or (cages.size > 0 and refunds.any(deadline => deadline.spare < 20))
  claim if result is some(choice) {
    if is_pressed {
      choice.task is :open(_, _)
    } else if dirty.size >= 16 {
      choice.task is :clean(_)
    } else if matched.size >= 4 {
      choice.task is :pair(_)
    } else if cages.size > 0 {
      choice.task is :open(_, _)
    } else {
      (choice.task is :clean(_)) == (dirty.size > 0)
    }
  }

  oldest: read Manifest? = cages.min_by(cage => (cage.arrived, cage.id))
  if oldest is some(cage) {
    if is_overdue(cage.arrived, now) { return open_first(cage, :overdue) }
    if refunds.any(deadline => deadline.is_tight(0)) { return open_first(cage, :rushed) }
  }

  if dirty.size >= cleaning_limit { return Choice { task: :clean(dirty[0]), reason: :backed_up } }
  if matched.size >= pairing_limit {
    return Choice { task: :pair(matched[0]), reason: :backed_up }
  }

  if oldest is some(cage) { return open_first(cage, :next_in_line) }
  if dirty.first() is some(sku) { return Choice { task: :clean(sku), reason: :next_in_line } }
  Choice { task: :pair(try matched.first()), reason: :next_in_line }
}

fn open_first(cage: Manifest, reason: Reason) -> Choice {
  Choice { task: :open(cage, cage.labels[0]), reason }
}
