// Decides whether refunds can spare the workers that she has lent.
part of dock

spec fn Dock.has_protected_rush(self) -> Bool {
  @overrides.protects_refunds
    and @deadlines_from(@now).any(deadline => deadline.spare < 60 * @overrides.margin_hours + 20)
}

// When each worker would be free, if this one were away until that minute.
spec fn Dock.free_without(self, absent: Worker, until: Int) -> [Int] {
  Worker.all.map(worker => if worker == absent { until } else { @free_at(worker, @now) })
}

// Whether the rules about refunds let the workers be kept from them until these times.
spec fn Dock.refunds_allow(self, free_at: [Int]) -> Bool {
  not @has_overdue()
    and (not @overrides.protects_refunds or deadlines.none_at_risk(@cages, free_at))
}

// A loan begins once the job in hand is done, and lasts its hour, unless it gives way to refunds.
spec fn Dock.has_settled(self, worker: Worker, before: Loans) -> Bool {
  may_give_way = @has_overdue() or @overrides.protects_refunds
  if before.of(worker) is none or @is_busy(worker) {
    @loans.of(worker) == before.of(worker)
  } else if before.is_away(worker) {
    @loans.of(worker) == before.of(worker) or (may_give_way and @loans.of(worker) is none)
  } else {
    @loans.back_at(worker) == @now + 60 or (may_give_way and @loans.of(worker) == Loan.put_off)
  }
}

// This comes before any job is handed out, so that the rush allows for those who leave.
fn Dock.settle_loans(edit self) {
  claim identical(self, Dock { ..old self, loans: @loans }) and @loans.minutes == old @loans.minutes
  claim every due: Int {
    if @is_protected() and punctuality.is_on_course(old self, due, @now) {
      punctuality.is_on_course(self, due, @now)
    }
  }

  // Nobody is away while a refund is overdue or, if they're protected, while one is at risk.
  claim every worker: Worker {
    if @loans.is_away(worker) { @refunds_allow(@free_from(@now)) }
  }

  claim every worker: Worker { @has_settled(worker, old @loans) }

  for at, worker in Worker.all {
    invariant every other: Worker {
      if Int(other) < at {
        @has_settled(other, old @loans)
      } else {
        @loans.of(other) == old @loans.of(other)
      }
    }

    invariant every earlier in Worker.all[..at] {
      if @loans.is_away(earlier) { @refunds_allow(@free_from(@now)) }
    }

    if @loans.of(worker) is not none and @job_of(worker) is none { @settle_loan(worker) }
  }
}

// A rush keeps a free worker on the dock, but isn't enough to cut anyone's hour short.
fn Dock.settle_loan(edit self, worker: Worker) {
  proved require @loans.of(worker) is not none and not @is_busy(worker)
  claim identical(self, Dock { ..old self, loans: @loans }) and @loans.minutes == old @loans.minutes
  claim every other: Worker { other == worker or @loans.of(other) == old @loans.of(other) }

  // A loan gives way only where refunds need it to.
  claim if old @loans.back_at(worker) is some(minute) {
    if old @refunds_allow(@free_from(@now)) {
      @loans.back_at(worker) == minute
    } else {
      @loans.of(worker) is none
    }
  } else if not old @has_protected_rush() and old @refunds_allow(@free_without(worker, @now + 60)) {
    @loans.back_at(worker) == @now + 60
  } else {
    @loans.of(worker) == Loan.put_off
  }

  if @loans.back_at(worker) is some(minute) {
    if not @can_spare(worker, minute) { @loans.end(worker) }
  } else if not @is_rushing() and @can_spare(worker, @now + loan_minutes) {
    @loans.leave(worker, @now)
  } else {
    @loans.put_off(worker)
  }
}

// Whether the rush has first call on every free worker.
fn Dock.is_rushing(self) -> Bool {
  claim result == @has_protected_rush()

  @overrides.protects_refunds and @last_tight(@now) is not none
}

// Whether refunds can do without this worker until that minute.
fn Dock.can_spare(self, worker: Worker, until: Int) -> Bool {
  claim result == @refunds_allow(@free_without(worker, until))

  if @cages.any(cage => is_overdue(cage.arrived, @now)) { return false }
  if not @overrides.protects_refunds { return true }
  var free_at = @free_times(@now)
  free_at[Int(worker)] = until
  deadlines.project(@cages, free_at).all(deadline => deadline.at_risk == 0)
}
