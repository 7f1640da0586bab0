// Says when a dock will meet a refund deadline, so that its claims can promise that it does.
import ./deadlines { due_of, room, parcels_due_at, parcels_due_by }
import ./dock { Dock }
import ./overrides { Worker }

part proofs/punctuality

// This holds of any deadline that shows time to spare, and each step keeps it while refunds are
// protected. `start` is when a worker with no job begins.
pub spec fn is_on_course(dock: Dock, due: Int, start: Int) -> Bool {
  begun_in_time(dock, due)
    and (parcels_due_at(dock.cages, due) == 0
      or parcels_due_by(dock.cages, due) <= room(dock.free_from(start), due))
}

// It would be met even if every worker on the dock first took 20 minutes over something else.
pub spec fn has_slack(dock: Dock, due: Int) -> Bool {
  parcels_due_at(dock.cages, due) == 0
    or parcels_due_by(dock.cages, due) <= Worker.all.sum(worker => late_share(dock, worker, due))
}

// How many parcels this worker could finish by `due`, starting in 20 minutes or once they're back.
spec fn late_share(dock: Dock, worker: Worker, due: Int) -> Int {
  max(0, due - max(dock.now + 20, dock.loans.back_at(worker) else dock.now)) / 15
}

pub spec fn begun_in_time(dock: Dock, due: Int) -> Bool {
  every job in dock.jobs {
    if job.work is :opening(opening) and due_of(opening.arrived) == due { job.done_at <= due }
  }
}

// No parcel with this deadline is waiting past it, or is in a job that will end after it.
pub spec fn none_late(dock: Dock, due: Int) -> Bool {
  begun_in_time(dock, due) and every cage in dock.cages {
    if due_of(cage.arrived) == due and cage.parcels.size > 0 { dock.now <= due }
  }
}

pub proof fn spare_time_is_on_course(dock: Dock) {
  claim every deadline in dock.deadlines() {
    if deadline.spare >= 0 {
      deadline.due <= due_of(dock.now) and is_on_course(dock, deadline.due, dock.now + 5)
    }
  }

  // The page shows time to spare whenever nothing is at risk.
  claim every deadline in dock.deadlines() { (deadline.at_risk == 0) == (deadline.spare >= 0) }
}
