// The workers that she has lent to the packing line, and how long they've been away.
import ./clock
import ./overrides { Override, Worker }

pub const loan_minutes = clock.hour

// A worker who's been asked leaves once they have no job in hand, unless refunds can't spare them.
// Then the loan is put off until they can.
pub type Loan = asked | put_off | away(back_at: Int)

// `minutes` adds up the time that the workers have been away so far.
pub type Loans { by_worker: Map<Worker, Loan> = Map(), pub readonly minutes: Int = 0 }

pub fn Loans.new() -> Loans { Loans {} }

pub fn Loans.of(self, worker: Worker) -> Loan? { @by_worker.get(worker) }

// It's none unless they're away.
pub fn Loans.back_at(self, worker: Worker) -> Int? {
  claim every minute: Int { (result == minute) == (@of(worker) == Loan.away(minute)) }

  if @of(worker) is some(:away(minute)) { minute } else { none }
}

pub fn Loans.is_away(self, worker: Worker) -> Bool { @back_at(worker) is not none }

pub fn Loans.apply(edit self, override: Override, now: Int) {
  claim @minutes == old @minutes
  claim every worker: Worker {
    if override == Override.lend(worker) and old @of(worker) is none {
      @of(worker) == Loan.asked
    } else if override == Override.call_back(worker) {
      if old @is_away(worker) { @back_at(worker) == now + 5 } else { @of(worker) is none }
    } else {
      @of(worker) == old @of(worker)
    }
  }

  match override {
    :lend(worker) => if @of(worker) is none { @by_worker[worker] = :asked }
    :call_back(worker) if @is_away(worker) => @by_worker[worker] = :away(now + clock.step_minutes)
    :call_back(worker) => @end(worker)
    else => {}
  }
}

pub fn Loans.leave(edit self, worker: Worker, now: Int) {
  @by_worker[worker] = :away(now + loan_minutes)
}

pub fn Loans.put_off(edit self, worker: Worker) { @by_worker[worker] = :put_off }

pub fn Loans.end(edit self, worker: Worker) { _ = @by_worker.swap_remove(worker) }

// Counts the step that ends at `now`, and brings back those whose time is up.
pub fn Loans.pass_step(edit self, now: Int) {
  claim @minutes == old @minutes + 5 * Worker.all.count(worker => old @is_away(worker))
  claim every worker: Worker {
    if old @back_at(worker) is some(minute) and minute <= now {
      @of(worker) is none
    } else {
      @of(worker) == old @of(worker)
    }
  }

  @minutes += clock.step_minutes * Worker.all.count(worker => @is_away(worker))
  for at, worker in Worker.all {
    invariant every other: Worker {
      if Int(other) < at and old @back_at(other) is some(minute) and minute <= now {
        @of(other) is none
      } else {
        @of(other) == old @of(other)
      }
    }

    if @back_at(worker) is some(minute) and minute <= now { @end(worker) }
  }
}
