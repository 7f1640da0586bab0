// One dock, which works through a season five minutes at a time.
import ./books { Books }
import ./cages { Cage, Contents, Manifest, Parcel, Source, is_overdue }
import ./catalog { Sku }
import ./clock
import ./deadlines { Deadline, FreeTimes }
import ./jobs { Job, Opening, Work }
import ./loans { Loan, Loans, loan_minutes }
import ./overrides { Override, Overrides, Station, Worker }
import ./punctuality
import ./queue { Criteria }
import ./season { Season }
import ./shelf { Shelf }
import ./shoes { Pair, Shoe, inspect }
import ./shortages { Shortages, expected_orders }
import ./steering { Choice, Plan, Task }
import ./stocktake
import ./strays { Rack }
import ./tally { Tally }
import ./trust { Trust }

part dock/handing_out, dock/finishing

pub type Policy = console | oldest_first

// A parcel that didn't hold a sound pair of what its label said.
pub data Surprise { minute: Int, cage: Int, parcel: Parcel }

pub type Dock {
  policy: Policy,
  pub readonly now: Int = 0,
  pub readonly forecast: Tally,
  pub readonly overrides: Overrides = Overrides(),
  pub readonly loans: Loans = Loans(),
  pub readonly trust: Trust = Trust(),
  pub readonly cages: List<Cage>,
  pub readonly jobs: List<Job> = [],
  pub readonly dirty: List<Pair> = [],
  pub readonly rack: Rack,
  pub readonly shelf: Shelf,
  pub readonly ruined_shoes: Int = 0,
  pub readonly surprises: List<Surprise> = [],
  pub readonly books: Books = Books(),
}
  // Nobody has two jobs, and no job in hand has more than 20 minutes left.
  claim every worker: Worker { @jobs.count(job => job.worker == worker) <= 1 }
  claim every job in @jobs { job.began() <= @now and job.done_at <= @now + 20 }
  // Every job ends at a step that's still to come, and every cage has arrived.
  claim every job in @jobs { job.done_at > @now and (job.done_at - @now) % 5 == 0 }
  claim every cage in @cages { cage.arrived <= @now }
  // A worker who's away has no job, and is due back at a step within the hour.
  claim every job in @jobs { not @loans.is_away(job.worker) }
  claim every worker: Worker {
    if @loans.back_at(worker) is some(minute) {
      @now < minute <= @now + 60 and (minute - @now) % 5 == 0
    }
  }
  // Oldest-first keeps its four workers.
  claim @policy == :console or every worker: Worker { @loans.of(worker) is none }

pub spec fn Dock.has_overdue(self) -> Bool { @cages.any(cage => is_overdue(cage.arrived, @now)) }

pub spec fn Dock.is_busy(self, worker: Worker) -> Bool { @jobs.any(job => job.worker == worker) }

// They can't be given a job now.
pub spec fn Dock.is_taken(self, worker: Worker) -> Bool {
  @is_busy(worker) or @loans.is_away(worker)
}

// While an overdue cage is left, nobody is idle, and every job that has just begun is an overdue
// parcel that has waited as long as any in the cages.
pub spec fn Dock.puts_overdue_first(self) -> Bool {
  if @has_overdue() and @now < clock.season_end {
    (every worker: Worker { @is_busy(worker) }) and every job in @jobs {
      if job.began() == @now { job.opens_overdue(@now) and job.opens_oldest(@cages) }
    }
  }
}

pub spec fn Dock.has_work_for(self, worker: Worker) -> Bool {
  post = if @policy == :console { @overrides.posts.get(worker) } else { none }
  ((post is none or post == Station.opening) and @cages.size > 0)
    or ((post is none or post == Station.cleaning) and @dirty.size > 0)
    or ((post is none or post == Station.pairing) and any sku: Sku { @rack.pairs_of(sku) > 0 })
}

pub spec fn Dock.keeps_everyone_busy(self) -> Bool {
  every worker: Worker { @is_taken(worker) or not @has_work_for(worker) }
}

// Oldest-first has no switch, and nothing stops its rush.
pub spec fn Dock.is_protected(self) -> Bool {
  @policy == :oldest_first or @overrides.protects_refunds
}

pub fn Dock.new(season: Season, policy: Policy) -> Dock {
  claim result.puts_overdue_first() and result.keeps_everyone_busy()

  claim result.loans.minutes == 0 and every worker: Worker { result.loans.of(worker) is none }
  claim result.forecast == season.forecast and result.shelf.new_stock == season.stock
  claim every cage in result.cages { cage.came_with(season.cages) }

  // It starts with the strays and the cages that are left over, and no other returns.
  claim every shoe: Shoe {
    stocktake.on_dock(result, shoe)
      == stocktake.among(season.strays, shoe)
        + stocktake.in_cages(season.cages.filter(cage => cage.arrived <= 0), shoe)
  }

  var dock = Dock {
    policy,
    forecast: season.forecast,
    cages: season.cages.filter(cage => cage.arrived <= 0),
    rack: Rack { shoes: season.strays },
    shelf: Shelf(season.stock),
  }

  dock.assign_workers()
  dock
}

pub fn Dock.is_finished(self) -> Bool { @now >= clock.season_end }

fn Dock.next_step(self) -> Int { @now + clock.step_minutes }

pub fn Dock.apply(edit self, override: Override) {
  claim identical(self, Dock { ..old self, overrides: @overrides, loans: @loans })

  // Workers leave and come back only at a step, and calling one back puts no deadline off course.
  claim @loans.minutes == old @loans.minutes
  claim every worker: Worker { @loans.is_away(worker) == old @loans.is_away(worker) }
  claim every due: Int {
    if punctuality.is_on_course(old self, due, @now + 5) {
      punctuality.is_on_course(self, due, @now + 5)
    }
  }

  @overrides.apply(override)
  if @policy == :console { @loans.apply(override, @now) }
}

pub fn Dock.step(edit self, season: Season) {
  // No shoe is lost or made up, and none becomes clean unless a worker has finished cleaning it.
  claim if not old @is_finished() {
    every shoe: Shoe {
      stocktake.on_dock(self, shoe)
        == stocktake.in_cages(old @cages, shoe)
          + stocktake.in_cages(season.cages.filter(cage => cage.arrived == @now), shoe)
          + stocktake.worked_on(old @jobs, @now, shoe)
          + stocktake.set_down(old self, shoe)
    }
  }

  // A pair goes on sale exactly when a job ends with its left and its right, both clean.
  claim if not old @is_finished() {
    every sku: Sku {
      stocktake.gone_on_sale(self, sku)
        == stocktake.gone_on_sale(old self, sku)
          + (old @jobs).count(job => job.done_at <= @now and stocktake.readies(job.work, sku))
    }
  }

  // Nor can a shoe get round inspection by being counted as new stock.
  claim every sku: Sku { @shelf.new_stock.of(sku) <= old @shelf.new_stock.of(sku) }

  // A cage's refunds never get younger: it keeps the time at which it came.
  claim every cage in @cages { cage.came_with(old @cages) or cage.came_with(season.cages) }

  // A job stays in hand until it's done, and no longer.
  claim if not old @is_finished() {
    every job in old @jobs { @jobs.has(job) == (job.done_at > @now) }
  }

  // While refunds are protected, a deadline that's on course stays so, whatever else is overridden.
  claim every due: Int {
    if old @is_protected()
        and not old @is_finished()
        and due <= deadlines.due_of(old @now)
        and punctuality.is_on_course(old self, due, old @now + 5) {
      punctuality.none_late(self, due)
        and (@is_finished() or punctuality.is_on_course(self, due, @now + 5))
    }
  }

  // Time lent grows by five minutes for each worker who spent this step away.
  claim if not old @is_finished() {
    @loans.minutes
      == old @loans.minutes + 5 * Worker.all.count(worker => old @loans.is_away(worker))
  }

  // Nobody goes who wasn't lent, or stays past their time.
  claim every worker: Worker {
    if old @loans.of(worker) is none { @loans.of(worker) is none }
  }

  claim every worker: Worker {
    if old @loans.back_at(worker) is some(minute) {
      @loans.of(worker) is none or @loans.back_at(worker) == minute
    }
  }

  claim @puts_overdue_first()
  claim @is_finished() or @keeps_everyone_busy()
  claim if old @is_finished() { identical(self, old self) } else { @now == old @now + 5 }

  if @is_finished() { return }
  now = @next_step()
  @now = now
  @loans.pass_step(now)
  done = take_done(edit @jobs, now)
  @finish_jobs(done)
  @cages.append(season.cages.filter(cage => cage.arrived == now))
  @serve_orders(season.orders_at(now))
  prove every due: Int {
    if due <= deadlines.due_of(old @now) and punctuality.is_on_course(old self, due, @now) {
      punctuality.is_on_course(self, due, @now)
    }
  } by {
    punctuality.survives_the_clock(
      old self,
      self,
      season.cages.filter(cage => cage.arrived == now),
      due,
    )
  }

  if not @is_finished() {
    @settle_loans()
    @assign_workers()
  }

  spec start = if @is_finished() { @now } else { @now + 5 }
  prove every due: Int {
    if punctuality.is_on_course(self, due, start) { punctuality.none_late(self, due) }
  } by {
    punctuality.on_course_is_not_late(self, due, start)
  }
}

fn Dock.serve_orders(edit self, orders: [Sku]) {
  claim identical(self, Dock { ..old self, shelf: @shelf, books: @books })
  claim every sku: Sku { @shelf.new_stock.of(sku) <= old @shelf.new_stock.of(sku) }
  claim every sku: Sku {
    stocktake.gone_on_sale(self, sku) == stocktake.gone_on_sale(old self, sku)
  }

  for sku in orders { @books.record_order(sku, @shelf.sell(sku), @now) }
}

pub fn Dock.job_of(self, worker: Worker) -> Job? { @jobs.first_where(job => job.worker == worker) }

pub fn Dock.in_hand(self, sku: Sku) -> Int { @jobs.count(job => job.work.sku() == sku) }

// What's in a worker's hands counts as supply, or two workers would chase the same order.
pub spec fn Dock.short_by(self, sku: Sku) -> Int {
  on_shelf = @shelf.new_stock.of(sku) + @shelf.returned.of(sku)
  in_hands = @jobs.count(job => match job.work {
    :opening(opening) => opening.parcel.label == sku
    :cleaning(pair) => pair.left.sku == sku
    :pairing(left, _) => left.sku == sku
  })

  max(0, expected_orders(@forecast, sku, @now) - on_shelf - in_hands)
}

pub fn Dock.shortages(self) -> Shortages {
  claim every sku: Sku { result.of(sku) == @short_by(sku) }

  Shortages(@now, @forecast, sku => @shelf.on_sale(sku) + @in_hand(sku))
}

// When this worker will be free, if one who's on the dock with no job begins at `start`.
pub spec fn Dock.free_at(self, worker: Worker, start: Int) -> Int {
  @jobs.first_where(job => job.worker == worker)?.done_at else @loans.back_at(worker) else start
}

pub spec fn Dock.free_from(self, start: Int) -> [Int] {
  Worker.all.map(worker => @free_at(worker, start))
}

// The deadlines between steps, when a worker with no job has to wait for the next one.
pub fn Dock.deadlines(self) -> List<Deadline> {
  claim deadlines.are_true_of(result, @cages, @free_from(@now + 5))

  @deadlines_from(@next_step())
}

// A worker with no job begins at `start`, and one who's at packing when they're due back.
pub fn Dock.deadlines_from(self, start: Int) -> List<Deadline> {
  claim deadlines.are_true_of(result, @cages, @free_from(start))

  deadlines.project(@cages, @free_times(start))
}

fn Dock.free_times(self, start: Int) -> FreeTimes {
  claim every at in 0..4 { result[at] == @free_at(Worker.all[at], start) }

  var free_at: FreeTimes = [start; 4]
  for at, worker in Worker.all {
    invariant every other in 0..4 {
      free_at[other] == if other < at { @free_at(Worker.all[other], start) } else { start }
    }

    free_at[at] = @job_of(worker)?.done_at else @loans.back_at(worker) else start
  }

  free_at
}

// The last deadline that's tight at her margin, if a worker with no job begins at `start`.
fn Dock.last_tight(self, start: Int) -> Int? {
  claim every due: Int {
    (result is some(last) and due <= last)
      == deadlines.is_rushed(due, @deadlines_from(start), @overrides.margin_hours)
  }

  deadlines.last_tight(@deadlines_from(start), @overrides.margin_hours)
}

// The last tight deadline, if she has to be told of it because nothing is protecting its refunds.
pub fn Dock.warning(self) -> Int? {
  spec is_exposed = not @overrides.protects_refunds and @now < clock.season_end
  claim every due: Int {
    (result is some(last) and due <= last)
      == (is_exposed and deadlines.is_rushed(due, @deadlines(), @overrides.margin_hours))
  }

  if @overrides.protects_refunds or @is_finished() { return none }
  @last_tight(@next_step())
}

// The plan between steps, which is the one that the page shows.
pub fn Dock.plan(self) -> Plan {
  claim result == @plan_from(@now + 5)

  @plan_from(@next_step())
}

// `start` is when a worker with no job begins, which decides what's rushed.
fn Dock.plan_from(self, start: Int) -> Plan {
  // The plan has all the work that's waiting on this dock, and nothing else.
  claim result.now == @now and result.protects_refunds == @overrides.protects_refunds
  claim is_permutation(result.queue.map(line => line.cage), @manifests())
  claim result.cleaning.map(pair => pair.sku) == @dirty.map(pair => pair.left.sku)
  claim every sku: Sku {
    steering.pairs_waiting(result.pairing, sku) == @rack.pairs_of(sku)
  }

  spec ranked_by = @criteria(start)
  claim queue.is_in_lanes(result.queue.map(line => line.cage), ranked_by)
  claim every line in result.queue { line.lane == queue.lane_for(line.cage, ranked_by) }
  claim every sku: Sku { result.shares_out(sku, @short_by(sku)) }
  claim every sku: Sku { result.promises(sku) <= @short_by(sku) }

  // If one cage would fill a shortage, no cage behind it is credited with any of that.
  claim every sku: Sku {
    every later in 0..result.queue.size {
      every first in 0..later {
        if queue.declared(result.queue[first], sku) >= @short_by(sku) {
          queue.credited(result.queue[later], sku) == 0
        }
      }
    }
  }

  criteria = @criteria(start)
  Plan(@manifests(), @dirty.map(pair => pair.sku()), @rack.matched(), @shortages(), criteria)
}

fn Dock.criteria(self, start: Int) -> Criteria {
  claim (result.now, result.overrides) == (@now, @overrides)
  claim result.last_tight == @last_tight(start)

  Criteria { now: @now, overrides: @overrides, trust: @trust, last_tight: @last_tight(start) }
}

fn Dock.manifests(self) -> List<Manifest> {
  claim result.size == @cages.size
  claim every at, cage in @cages { result[at].describes(cage) }

  @cages.map(cage => cage.manifest())
}

spec fn Dock.has_protected_rush(self) -> Bool {
  @overrides.protects_refunds
    and @deadlines_from(@now).any(deadline => deadline.spare < 60 * @overrides.margin_hours + 20)
}

// When each worker would be free, if this one were away until that minute.
spec fn Dock.free_without(self, absent: Worker, until: Int) -> [Int] {
  Worker.all.map(worker => if worker == absent { until } else { @free_at(worker, @now) })
}

// Whether the rules about refunds let the workers be kept from them until these times.
spec fn Dock.refunds_allow(self, free_at: [Int]) -> Bool {
  not @has_overdue()
    and (not @overrides.protects_refunds or deadlines.none_at_risk(@cages, free_at))
}

// A loan begins once the job in hand is done, and lasts its hour, unless it gives way to refunds.
spec fn Dock.has_settled(self, worker: Worker, before: Loans) -> Bool {
  may_give_way = @has_overdue() or @overrides.protects_refunds
  if before.of(worker) is none or @is_busy(worker) {
    @loans.of(worker) == before.of(worker)
  } else if before.is_away(worker) {
    @loans.of(worker) == before.of(worker) or (may_give_way and @loans.of(worker) is none)
  } else {
    @loans.back_at(worker) == @now + 60 or (may_give_way and @loans.of(worker) == Loan.put_off)
  }
}

// This comes before any job is handed out, so that the rush allows for those who leave.
fn Dock.settle_loans(edit self) {
  claim identical(self, Dock { ..old self, loans: @loans }) and @loans.minutes == old @loans.minutes
  claim every due: Int {
    if @is_protected() and punctuality.is_on_course(old self, due, @now) {
      punctuality.is_on_course(self, due, @now)
    }
  }

  // Nobody is away while a refund is overdue or, if they're protected, while one is at risk.
  claim every worker: Worker {
    if @loans.is_away(worker) { @refunds_allow(@free_from(@now)) }
  }

  claim every worker: Worker { @has_settled(worker, old @loans) }

  for at, worker in Worker.all {
    invariant every other: Worker {
      if Int(other) < at {
        @has_settled(other, old @loans)
      } else {
        @loans.of(other) == old @loans.of(other)
      }
    }

    invariant every earlier in Worker.all[..at] {
      if @loans.is_away(earlier) { @refunds_allow(@free_from(@now)) }
    }

    if @loans.of(worker) is not none and @job_of(worker) is none { @settle_loan(worker) }
  }
}

// A rush keeps a free worker on the dock, but isn't enough to cut anyone's hour short.
fn Dock.settle_loan(edit self, worker: Worker) {
  proved require @loans.of(worker) is not none and not @is_busy(worker)
  claim identical(self, Dock { ..old self, loans: @loans }) and @loans.minutes == old @loans.minutes
  claim every other: Worker { other == worker or @loans.of(other) == old @loans.of(other) }

  // A loan gives way only where refunds need it to.
  claim if old @loans.back_at(worker) is some(minute) {
    if old @refunds_allow(@free_from(@now)) {
      @loans.back_at(worker) == minute
    } else {
      @loans.of(worker) is none
    }
  } else if not old @has_protected_rush() and old @refunds_allow(@free_without(worker, @now + 60)) {
    @loans.back_at(worker) == @now + 60
  } else {
    @loans.of(worker) == Loan.put_off
  }

  if @loans.back_at(worker) is some(minute) {
    if not @can_spare(worker, minute) { @loans.end(worker) }
  } else if not @is_rushing() and @can_spare(worker, @now + loan_minutes) {
    @loans.leave(worker, @now)
  } else {
    @loans.put_off(worker)
  }
}

// Whether the rush has first call on every free worker.
fn Dock.is_rushing(self) -> Bool {
  claim result == @has_protected_rush()

  @overrides.protects_refunds and @last_tight(@now) is not none
}

// Whether refunds can do without this worker until that minute.
fn Dock.can_spare(self, worker: Worker, until: Int) -> Bool {
  claim result == @refunds_allow(@free_without(worker, until))

  if @cages.any(cage => is_overdue(cage.arrived, @now)) { return false }
  if not @overrides.protects_refunds { return true }
  var free_at = @free_times(@now)
  free_at[Int(worker)] = until
  deadlines.project(@cages, free_at).all(deadline => deadline.at_risk == 0)
}
