part of punctuality

import ../cages { Cage }
import ../jobs { Job }

// How many parcels this worker could finish by that minute.
spec fn share(dock: Dock, worker: Worker, start: Int, minute: Int) -> Int {
  max(0, minute - dock.free_at(worker, start)) / 15
}

proof fn room_is_shared(dock: Dock, start: Int, minute: Int) {
  claim room(dock.free_from(start), minute)
    == share(dock, :ana, start, minute)
      + share(dock, :ben, start, minute)
      + share(dock, :chi, start, minute)
      + share(dock, :dev, start, minute)
}

pub proof fn is_tight_without_slack(dock: Dock, due: Int) {
  require not has_slack(dock, due)
  claim dock.cages.any(cage => due_of(cage.arrived) == due)
  claim if dock.deadlines_from(dock.now) returns found {
    found.any(deadline => deadline.spare < 20)
  }

  prove dock.cages.any(cage => due_of(cage.arrived) == due and cage.parcels.size > 0)
  prove every minute: Int {
    if minute <= due - 20 {
      room(dock.free_from(dock.now), minute)
        <= Worker.all.sum(worker => late_share(dock, worker, due))
    }
  } by {
    room_is_shared(dock, dock.now, minute)
  }
}

pub proof fn slack_is_room(dock: Dock, due: Int, start: Int) {
  require has_slack(dock, due) and begun_in_time(dock, due) and start <= dock.now + 20
  claim is_on_course(dock, due, start)
}

// A worker who's left idle starts a step later, which only slack can make up for.
pub proof fn survives_the_wait(dock: Dock, due: Int) {
  require is_on_course(dock, due, dock.now)
  require has_slack(dock, due) or every worker: Worker { dock.is_taken(worker) }
  claim is_on_course(dock, due, dock.now + 5)

  if has_slack(dock, due) { slack_is_room(dock, due, dock.now + 5) }
}

// Either there was slack for any job, or this one opens a parcel that the deadline was waiting for.
pub proof fn survives_a_job(before: Dock, after: Dock, job: Job, due: Int) {
  require after.now == before.now and after.jobs == before.jobs + [job]
  require identical(after.loans, before.loans)
  require not before.is_taken(job.worker) and job.began() == before.now
  require if job.work is :opening(opening) {
    deadlines.lack_one_parcel(after.cages, before.cages, opening.arrived)
  } else {
    after.cages == before.cages
  }

  require is_on_course(before, due, before.now)
  require has_slack(before, due)
    or (job.work is :opening(opening) and due_of(opening.arrived) <= due)
  claim is_on_course(after, due, after.now)

  room_is_shared(before, before.now, due)
  prove if parcels_due_at(before.cages, due) > 0 { due >= before.now + 15 }
  if has_slack(before, due) {
    slack_is_room(after, due, after.now)
  } else {
    prove every worker: Worker {
      after.free_at(worker, after.now)
        == before.free_at(worker, before.now) + (if worker == job.worker { 15 } else { 0 })
    }

    room_is_shared(after, after.now, due)
  }
}

// Five minutes pass, in which jobs end and later cages come.
pub proof fn survives_the_clock(before: Dock, after: Dock, arrivals: [Cage], due: Int) {
  require after.now == before.now + 5 and after.cages == before.cages + arrivals
  require after.jobs == before.jobs.filter(job => job.done_at > after.now)
  require every worker: Worker {
    (after.loans.back_at(worker) else after.now) == (before.loans.back_at(worker) else after.now)
  }

  require every cage in arrivals { due_of(cage.arrived) > due }
  require is_on_course(before, due, after.now)
  claim is_on_course(after, due, after.now)

  prove parcels_due_at(arrivals, due) == 0 and parcels_due_by(arrivals, due) == 0
  prove every worker: Worker {
    after.free_at(worker, after.now) == before.free_at(worker, after.now)
  }

  room_is_shared(before, after.now, due)
}

pub proof fn on_course_is_not_late(dock: Dock, due: Int, start: Int) {
  require is_on_course(dock, due, start) and start >= dock.now
  claim none_late(dock, due)
}
