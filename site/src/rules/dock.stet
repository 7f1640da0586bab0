// One dock, which works through a season five minutes at a time. This file has its state and its
// step. The parts in dock/ have what a step calls: finishing jobs, lending workers and handing out
// jobs, and the plan and the spare time that those go by.
import ./books { Books }
import ./cages { Cage, Contents, Manifest, Parcel, is_overdue }
import ./catalog { Sku }
import ./clock
import ./deadlines { Deadline, FreeTimes }
import ./jobs { Job, Opening, Work }
import ./loans { Loan, Loans, loan_minutes }
import ./overrides { Override, Overrides, Station, Worker }
import ./punctuality
import ./queue { Criteria }
import ./season { Season }
import ./shelf { Shelf }
import ./shoes { Pair, Shoe, inspect }
import ./shortages { Shortages, expected_orders }
import ./steering { Choice, Plan, Task }
import ./stocktake
import ./strays { Rack }
import ./tally { Tally }
import ./trust { Trust }

part dock/finishing, dock/lending, dock/handing_out, dock/planning, dock/spare_time

pub type Policy = console | oldest_first

// A parcel that didn't hold a sound pair of what its label said.
pub data Surprise { minute: Int, cage: Int, parcel: Parcel }

pub type Dock {
  policy: Policy,
  pub readonly now: Int = 0,
  pub readonly forecast: Tally,
  pub readonly overrides: Overrides = Overrides(),
  pub readonly loans: Loans = Loans(),
  pub readonly trust: Trust = Trust(),
  pub readonly cages: List<Cage>,
  pub readonly jobs: List<Job> = [],
  pub readonly dirty: List<Pair> = [],
  pub readonly rack: Rack,
  pub readonly shelf: Shelf,
  pub readonly ruined_shoes: Int = 0,
  pub readonly surprises: List<Surprise> = [],
  pub readonly books: Books = Books(),
}
  // Nobody has two jobs, and no job in hand has more than 20 minutes left.
  claim every worker: Worker { @jobs.count(job => job.worker == worker) <= 1 }
  claim every job in @jobs { job.began() <= @now and job.done_at <= @now + 20 }
  // Every job ends at a step that's still to come, and every cage has arrived.
  claim every job in @jobs { job.done_at > @now and (job.done_at - @now) % 5 == 0 }
  claim every cage in @cages { cage.arrived <= @now }
  // A worker who's away has no job, and is due back at a step within the hour.
  claim every job in @jobs { not @loans.is_away(job.worker) }
  claim every worker: Worker {
    if @loans.back_at(worker) is some(minute) {
      @now < minute <= @now + 60 and (minute - @now) % 5 == 0
    }
  }
  // Oldest-first keeps its four workers.
  claim @policy == :console or every worker: Worker { @loans.of(worker) is none }

pub spec fn Dock.has_overdue(self) -> Bool { @cages.any(cage => is_overdue(cage.arrived, @now)) }

pub spec fn Dock.is_busy(self, worker: Worker) -> Bool { @jobs.any(job => job.worker == worker) }

// They can't be given a job now.
pub spec fn Dock.is_taken(self, worker: Worker) -> Bool {
  @is_busy(worker) or @loans.is_away(worker)
}

// While an overdue cage is left, nobody is idle, and every job that has just begun is an overdue
// parcel that has waited as long as any in the cages.
pub spec fn Dock.puts_overdue_first(self) -> Bool {
  if @has_overdue() and @now < clock.season_end {
    (every worker: Worker { @is_busy(worker) }) and every job in @jobs {
      if job.began() == @now { job.opens_overdue(@now) and job.opens_oldest(@cages) }
    }
  }
}

pub spec fn Dock.has_work_for(self, worker: Worker) -> Bool {
  post = if @policy == :console { @overrides.posts.get(worker) } else { none }
  ((post is none or post == Station.opening) and @cages.size > 0)
    or ((post is none or post == Station.cleaning) and @dirty.size > 0)
    or ((post is none or post == Station.pairing) and any sku: Sku { @rack.pairs_of(sku) > 0 })
}

pub spec fn Dock.keeps_everyone_busy(self) -> Bool {
  every worker: Worker { @is_taken(worker) or not @has_work_for(worker) }
}

// Oldest-first has no switch, and nothing stops its rush.
pub spec fn Dock.is_protected(self) -> Bool {
  @policy == :oldest_first or @overrides.protects_refunds
}

pub fn Dock.new(season: Season, policy: Policy) -> Dock {
  claim result.puts_overdue_first() and result.keeps_everyone_busy()

  claim result.loans.minutes == 0 and every worker: Worker { result.loans.of(worker) is none }
  claim result.forecast == season.forecast and result.shelf.new_stock == season.stock
  claim every cage in result.cages { cage.came_with(season.cages) }

  // It starts with the strays and the cages that are left over, and no other returns.
  claim every shoe: Shoe {
    stocktake.on_dock(result, shoe)
      == stocktake.among(season.strays, shoe)
        + stocktake.in_cages(season.cages.filter(cage => cage.arrived <= 0), shoe)
  }

  var dock = Dock {
    policy,
    forecast: season.forecast,
    cages: season.cages.filter(cage => cage.arrived <= 0),
    rack: Rack { shoes: season.strays },
    shelf: Shelf(season.stock),
  }

  dock.assign_workers()
  dock
}

pub fn Dock.is_finished(self) -> Bool { @now >= clock.season_end }

fn Dock.next_step(self) -> Int { @now + clock.step_minutes }

pub fn Dock.job_of(self, worker: Worker) -> Job? { @jobs.first_where(job => job.worker == worker) }

pub fn Dock.apply(edit self, override: Override) {
  claim identical(self, Dock { ..old self, overrides: @overrides, loans: @loans })

  // Workers leave and come back only at a step, and calling one back puts no deadline off course.
  claim @loans.minutes == old @loans.minutes
  claim every worker: Worker { @loans.is_away(worker) == old @loans.is_away(worker) }
  claim every due: Int {
    if punctuality.is_on_course(old self, due, @now + 5) {
      punctuality.is_on_course(self, due, @now + 5)
    }
  }

  @overrides.apply(override)
  if @policy == :console { @loans.apply(override, @now) }
}

pub fn Dock.step(edit self, season: Season) {
  // No shoe is lost or made up, and none becomes clean unless a worker has finished cleaning it.
  claim if not old @is_finished() {
    every shoe: Shoe {
      stocktake.on_dock(self, shoe)
        == stocktake.in_cages(old @cages, shoe)
          + stocktake.in_cages(season.cages.filter(cage => cage.arrived == @now), shoe)
          + stocktake.worked_on(old @jobs, @now, shoe)
          + stocktake.set_down(old self, shoe)
    }
  }

  // A pair goes on sale exactly when a job ends with its left and its right, both clean.
  claim if not old @is_finished() {
    every sku: Sku {
      stocktake.gone_on_sale(self, sku)
        == stocktake.gone_on_sale(old self, sku)
          + (old @jobs).count(job => job.done_at <= @now and stocktake.readies(job.work, sku))
    }
  }

  // Nor can a shoe get round inspection by being counted as new stock.
  claim every sku: Sku { @shelf.new_stock.of(sku) <= old @shelf.new_stock.of(sku) }

  // A cage's refunds never get younger: it keeps the time at which it came.
  claim every cage in @cages { cage.came_with(old @cages) or cage.came_with(season.cages) }

  // A job stays in hand until it's done, and no longer.
  claim if not old @is_finished() {
    every job in old @jobs { @jobs.has(job) == (job.done_at > @now) }
  }

  // While refunds are protected, a deadline that's on course stays so, whatever else is overridden.
  claim every due: Int {
    if old @is_protected()
        and not old @is_finished()
        and due <= deadlines.due_of(old @now)
        and punctuality.is_on_course(old self, due, old @now + 5) {
      punctuality.none_late(self, due)
        and (@is_finished() or punctuality.is_on_course(self, due, @now + 5))
    }
  }

  // Time lent grows by five minutes for each worker who spent this step away.
  claim if not old @is_finished() {
    @loans.minutes
      == old @loans.minutes + 5 * Worker.all.count(worker => old @loans.is_away(worker))
  }

  // Nobody goes who wasn't lent, or stays past their time.
  claim every worker: Worker {
    if old @loans.of(worker) is none { @loans.of(worker) is none }
  }

  claim every worker: Worker {
    if old @loans.back_at(worker) is some(minute) {
      @loans.of(worker) is none or @loans.back_at(worker) == minute
    }
  }

  claim @puts_overdue_first()
  claim @is_finished() or @keeps_everyone_busy()
  claim if old @is_finished() { identical(self, old self) } else { @now == old @now + 5 }

  if @is_finished() { return }
  now = @next_step()
  @now = now
  @loans.pass_step(now)
  done = take_done(edit @jobs, now)
  @finish_jobs(done)
  @cages.append(season.cages.filter(cage => cage.arrived == now))
  @serve_orders(season.orders_at(now))
  prove every due: Int {
    if due <= deadlines.due_of(old @now) and punctuality.is_on_course(old self, due, @now) {
      punctuality.is_on_course(self, due, @now)
    }
  } by {
    punctuality.survives_the_clock(
      old self,
      self,
      season.cages.filter(cage => cage.arrived == now),
      due,
    )
  }

  if not @is_finished() {
    @settle_loans()
    @assign_workers()
  }

  spec start = if @is_finished() { @now } else { @now + 5 }
  prove every due: Int {
    if punctuality.is_on_course(self, due, start) { punctuality.none_late(self, due) }
  } by {
    punctuality.on_course_is_not_late(self, due, start)
  }
}

fn Dock.serve_orders(edit self, orders: [Sku]) {
  claim identical(self, Dock { ..old self, shelf: @shelf, books: @books })
  claim every sku: Sku { @shelf.new_stock.of(sku) <= old @shelf.new_stock.of(sku) }
  claim every sku: Sku {
    stocktake.gone_on_sale(self, sku) == stocktake.gone_on_sale(old self, sku)
  }

  for sku in orders { @books.record_order(sku, @shelf.sell(sku), @now) }
}
