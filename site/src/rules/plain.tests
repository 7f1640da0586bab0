// A slow, plain version of the console's thinking, written from README.md. It reads only a
// dock's state, and repeats the console's sums and numbers so that one slip can't change both.
import ./cages { Cage }
import ./catalog { Sku, Style }
import ./deadlines { Deadline }
import ./dock { Dock }
import ./loans { Loan }
import ./overrides { Station, Worker }
import ./queue { Lane }
import ./shoes { Shoe, Side }
import ./steering { Reason }

// `worths` has what each parcel would earn if its label is right.
pub data Ranked { cage: Cage, lane: Lane, worths: List<Int>, dollars: Int }

// Each bench has its pairs, and what each is worth.
pub data Sheet { cleaning: List<(Sku, Int)>, pairing: List<(Sku, Int)>, queue: List<Ranked> }

// `cage` is none for work at a bench.
pub data Errand { station: Station, cage: Int?, sku: Sku, reason: Reason }

pub table price_on(style: Style, day: Int) -> Int {
  :sandal     | 1..=2 => 120
  :sandal     | 3..=5 => 84
  :sandal     | _     => 48
  :espadrille | 1..=4 => 90
  :espadrille | _     => 45
  :sneaker    | 1..=8 => 70
  :sneaker    | _     => 49
  :runner     | 1..=7 => 140
  :runner     | _     => 84
  :loafer     | _     => 110
  :boot       | _     => 160
}

fn look_ahead_ends(dock: Dock) -> Int { min(dock.now + 960, 4800) }

// How many orders are left over once the shelf and the workers' hands have met theirs.
pub fn short_by(dock: Dock, sku: Sku) -> Int {
  max(0, orders_coming(dock, sku) - on_hand(dock, sku))
}

fn orders_coming(dock: Dock, sku: Sku) -> Int {
  exact = dock.forecast.of(sku) * (look_ahead_ends(dock) - dock.now)
  exact / 4800 + (if exact % 4800 >= 2400 { 1 } else { 0 })
}

fn on_hand(dock: Dock, sku: Sku) -> Int {
  in_hands = dock.jobs.count(
    job => sku == match job.work {
      :opening(opening) => opening.parcel.label
      :cleaning(pair) => pair.right.sku
      :pairing(_, right) => right.sku
    }
  )

  dock.shelf.new_stock.of(sku) + dock.shelf.returned.of(sku) + in_hands
}

// Each pair meets the next order after those that are on hand or `ahead` of it, if there is one.
fn worths_of(pairs: [Sku], ahead: [Sku], dock: Dock) -> List<Int> {
  List.filled_by(pairs.size, at => {
    sku = pairs[at]
    met = on_hand(dock, sku)
      + ahead.count(pair => pair == sku)
      + pairs[..at].count(pair => pair == sku)
    if met >= orders_coming(dock, sku) { 0 } else { worth_of_order(sku, met, dock) }
  })
}

fn worth_of_order(sku: Sku, earlier_orders: Int, dock: Dock) -> Int {
  comes_at = dock.now + (4800 * earlier_orders + 2400) / dock.forecast.of(sku)
  sale = price_on(sku.style, min(comes_at, look_ahead_ends(dock)) / 480 + 1)
  markdown = sale - price_on(sku.style, look_ahead_ends(dock) / 480 + 1)
  sale + markdown
}

fn singles(shoes: [Shoe], sku: Sku, side: Side) -> Int {
  shoes.count(shoe => shoe.sku == sku and shoe.side == side)
}

fn matched(rack: [Shoe]) -> List<Sku> {
  var pairs = List<Sku>()
  for at, shoe in rack {
    has_mate = singles(rack[..at], shoe.sku, :left) < singles(rack, shoe.sku, :right)
    if shoe.side == :left and has_mate { pairs.push(shoe.sku) }
  }

  pairs
}

fn labels(cage: Cage) -> List<Sku> { cage.parcels.map(parcel => parcel.label) }

// Gives each parcel, oldest cage first, to the worker who's free soonest.
pub fn open_in_turn(cages: [Cage], free_at: [Int]) -> List<Deadline> {
  var free: List<Int> = copy free_at, rows = Map<Int, Deadline>()
  for cage in cages.sorted_by(cage => cage.arrived) {
    due = cage.arrived + 1440
    for _ in cage.parcels {
      free.sort()
      free[0] += 15
      edit row = rows.get_or_insert(due, Deadline { due, parcels: 0, spare: 0, at_risk: 0 })
      row.parcels += 1
      row.spare = due - free[0]
      if free[0] > due { row.at_risk += 1 }
    }
  }

  rows.values()
}

// A worker with no job begins at `start`.
pub fn deadlines(dock: Dock, start: Int) -> List<Deadline> {
  taken =
    dock.jobs.map(job => job.done_at) + Worker.all.filter_map(worker => dock.loans.back_at(worker))
  idle = List.filled(4 - taken.size, start)
  open_in_turn(dock.cages, taken + idle)
}

// Each worker's loan once this dock has taken a step, in which `arrivals` come.
pub fn loans_after_step(dock: Dock, arrivals: List<Cage>) -> List<Loan?> {
  (now, cages) = (dock.now + 5, dock.cages + arrivals)
  var free_at =
    Worker.all.map(worker => dock.job_of(worker)?.done_at else dock.loans.back_at(worker) else now)
  var loans = Worker.all.map(worker => dock.loans.of(worker))
  for edit loan in loans {
    if loan == Loan.away(now) { loan = none }
  }

  if now == 4800 { return loans }
  is_overdue = cages.any(cage => now - cage.arrived > 1440)
  is_on = dock.overrides.protects_refunds
  needed = 60 * dock.overrides.margin_hours + 20
  for at in 0..4 {
    if loans[at] is some(:away(_)) {
      if is_overdue or (is_on and is_any_at_risk(cages, free_at)) {
        loans[at] = none
        free_at[at] = now
      }
    } else if loans[at] is not none and free_at[at] == now {
      is_tight = open_in_turn(cages, free_at).any(row => row.spare < needed)
      free_at[at] = now + 60
      loans[at] = :away(now + 60)
      if is_overdue or (is_on and (is_tight or is_any_at_risk(cages, free_at))) {
        loans[at] = :put_off
        free_at[at] = now
      }
    }
  }

  loans
}

fn is_any_at_risk(cages: [Cage], free_at: [Int]) -> Bool {
  open_in_turn(cages, free_at).any(row => row.at_risk > 0)
}

// `tight` has the minute of each deadline that's tight.
fn lane(cage: Cage, tight: [Int], dock: Dock) -> Lane {
  if dock.now - cage.arrived > 1440 { return :overdue }
  (is_picked, is_held) = (dock.overrides.picked.has(cage.id), dock.overrides.held.has(cage.id))
  is_exempt = (is_picked or is_held) and not dock.overrides.protects_refunds
  if tight.any(due => cage.arrived + 1440 <= due) and not is_exempt { return :rushed }
  if is_picked { return :picked }
  if is_held { return :held }
  :by_value
}

fn ranked(cage: Cage, ahead: [Sku], tight: [Int], dock: Dock) -> Ranked {
  worths = worths_of(labels(cage), ahead, dock)
  dollars = worths.sum() * dock.trust.percent(cage.source) / 100
  Ranked { cage, lane: lane(cage, tight, dock), worths, dollars }
}

fn cents_a_parcel(line: Ranked) -> Int { 100 * line.dollars / line.worths.size }

fn standing(line: Ranked, dock: Dock) -> (Int, Int, Int, Int) {
  (lane_number, within) = match line.lane {
    :overdue => (0, 0)
    :picked => (2, dock.overrides.picked.find(line.cage.id) else panic("it was picked"))
    :rushed => (if dock.overrides.protects_refunds { 1 } else { 3 }, 0)
    :by_value => (4, -cents_a_parcel(line))
    :held => (5, 0)
  }

  (lane_number, within, line.cage.arrived, line.cage.id)
}

pub fn sheet(dock: Dock, start: Int) -> Sheet {
  needed = 60 * dock.overrides.margin_hours + 20
  tight = deadlines(dock, start).filter(row => row.spare < needed).map(row => row.due)
  (dirty, strays) = (dock.dirty.map(pair => pair.right.sku), matched(dock.rack.shoes))
  var ahead = dirty + strays, waiting = copy dock.cages, lines = List<Ranked>()
  while waiting.map(cage => ranked(cage, ahead, tight, dock)).min_by(line => standing(line, dock))
      is some(next) {
    waiting.retain(cage => cage.id != next.cage.id)
    ahead.append(labels(next.cage))
    lines.push(next)
  }

  Sheet { cleaning: bench(dirty, [], dock), pairing: bench(strays, dirty, dock), queue: lines }
}

fn bench(pairs: [Sku], ahead: [Sku], dock: Dock) -> List<(Sku, Int)> {
  worths = worths_of(pairs, ahead, dock)
  List.filled_by(pairs.size, at => (pairs[at], worths[at]))
}

// What the console should give this worker next.
pub fn Sheet.errand(self, post: Station?, protects_refunds: Bool) -> Errand? {
  first = @queue.first()?.lane
  if first == :overdue { return @errand_at(:opening, :overdue) }
  if first == :rushed and protects_refunds { return @errand_at(:opening, :rushed) }
  if post is some(station) { return @errand_at(station, :posted) }
  if first == :picked { return @errand_at(:opening, :picked) }
  if first == :rushed { return @errand_at(:opening, :rushed) }
  if @cleaning.size >= 16 { return @errand_at(:cleaning, :backed_up) }
  if @pairing.size >= 4 { return @errand_at(:pairing, :backed_up) }

  // In an hour, a worker opens four parcels, cleans three pairs or pairs up six.
  var rates = List<(Station, Int)>()
  if @queue.first() is some(line) { rates.push((:opening, 4 * cents_a_parcel(line) / 100)) }
  if @cleaning.map(pair => pair.1).max() is some(worth) { rates.push((:cleaning, 3 * worth)) }
  if @pairing.map(pair => pair.1).max() is some(worth) { rates.push((:pairing, 6 * worth)) }
  (best, rate) = try rates.min_by(candidate => -candidate.1)
  @errand_at(best, if rate > 0 { :best_value } else { :next_in_line })
}

fn Sheet.errand_at(self, station: Station, reason: Reason) -> Errand? {
  if station == :opening {
    line = try @queue.first()
    at = try line.worths.find(try line.worths.max())
    return Errand { station, cage: line.cage.id, sku: line.cage.parcels[at].label, reason }
  }

  pairs = if station == :cleaning { @cleaning } else { @pairing }
  Errand { station, cage: none, sku: (try pairs.min_by(pair => -pair.1)).0, reason }
}

// What oldest-first should give any worker next.
pub fn oldest_errand(dock: Dock) -> Errand? {
  oldest = dock.cages.min_by(cage => cage.arrived)
  waited = oldest.map(cage => dock.now - cage.arrived) else 0
  (dirty, strays) = (dock.dirty.map(pair => pair.right.sku), matched(dock.rack.shoes))
  rules: List<(Bool, Station, Reason)> = [
    (waited > 1440, :opening, :overdue),
    (deadlines(dock, dock.now).any(row => row.spare < 20), :opening, :rushed),
    (dirty.size >= 16, :cleaning, :backed_up),
    (strays.size >= 4, :pairing, :backed_up),
    (oldest is not none, :opening, :next_in_line),
    (dirty.size > 0, :cleaning, :next_in_line),
    (strays.size > 0, :pairing, :next_in_line),
  ]

  (_, station, reason) = try rules.first_where(rule => rule.0)
  match station {
    :opening => oldest.map(cage => Errand { station, cage: cage.id, sku: labels(cage)[0], reason })
    :cleaning => Errand { station, cage: none, sku: dirty[0], reason }
    :pairing => Errand { station, cage: none, sku: strays[0], reason }
  }
}
