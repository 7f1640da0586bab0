// How much time each refund deadline has to spare, if every worker only opened parcels, oldest cage
// first. Nothing here knows of her picks, holds or posts.
import ./cages { Cage, refund_promise }
import ./clock
import ./overrides { MarginHours, Station }

pub const longest_job = Station.cleaning.minutes

// The minute at which each worker could begin a parcel.
pub type FreeTimes = [Int; 4]

// `parcels` are waiting in the cages that are due at this minute. The last of them would be
// finished `spare` minutes before it, and `at_risk` of them after it.
pub data Deadline { key due: Int, parcels: Int, spare: Int, at_risk: Int }

// With less than the longest job to spare, a worker who began anything else could make it late.
pub fn Deadline.is_tight(self, margin_hours: MarginHours) -> Bool {
  claim result == (@spare < 60 * margin_hours + 20)

  @spare < margin_hours * clock.hour + longest_job
}

// Every cage that's due by this minute is rushed.
pub fn last_tight(found: [Deadline], margin_hours: MarginHours) -> Int? {
  claim if are_in_order(found) {
    every due: Int {
      (result is some(last) and due <= last) == is_rushed(due, found, margin_hours)
    }
  }

  found.last_where(deadline => deadline.is_tight(margin_hours))?.due
}

// Whether this is at or before a tight deadline.
pub spec fn is_rushed(due: Int, found: [Deadline], margin_hours: Int) -> Bool {
  found.any(deadline => due <= deadline.due and deadline.spare < 60 * margin_hours + 20)
}

spec fn are_in_order(found: [Deadline]) -> Bool {
  every later in 0..found.size {
    every earlier in 0..later { found[earlier].due < found[later].due }
  }
}

pub spec fn due_of(arrived: Int) -> Int { arrived + 3 * 480 }

pub spec fn parcels_due_at(cages: [Cage], due: Int) -> Int {
  cages.sum(cage => if due_of(cage.arrived) == due { cage.parcels.size } else { 0 })
}

pub spec fn parcels_due_by(cages: [Cage], due: Int) -> Int {
  cages.sum(cage => if due_of(cage.arrived) <= due { cage.parcels.size } else { 0 })
}

// Whether `after` has one parcel fewer than `before`, from the truck that came at `arrived`.
pub spec fn lack_one_parcel(after: [Cage], before: [Cage], arrived: Int) -> Bool {
  every due: Int {
    parcels_due_at(after, due)
        == parcels_due_at(before, due) - (if due_of(arrived) == due { 1 } else { 0 })
      and parcels_due_by(after, due)
        == parcels_due_by(before, due) - (if due_of(arrived) <= due { 1 } else { 0 })
  }
}

// How many parcels these workers could finish by that minute.
pub spec fn room(free_at: [Int], minute: Int) -> Int {
  free_at.sum(free => max(0, minute - free) / 15)
}

// These workers could finish every waiting parcel by its deadline.
pub spec fn none_at_risk(cages: [Cage], free_at: [Int]) -> Bool {
  every due: Int {
    parcels_due_at(cages, due) == 0 or parcels_due_by(cages, due) <= room(free_at, due)
  }
}

pub spec fn Deadline.is_true_of(self, cages: [Cage], free_at: [Int]) -> Bool {
  work = parcels_due_by(cages, @due)
  @parcels == parcels_due_at(cages, @due)
    and @parcels > 0
    and cages.any(cage => due_of(cage.arrived) == @due)
    and room(free_at, @due - @spare - 1) < work <= room(free_at, @due - @spare)
    and @at_risk == min(@parcels, max(0, work - room(free_at, @due)))
}

// These are all the deadlines with parcels waiting, earliest first, and each has the right figures.
pub spec fn are_true_of(found: [Deadline], cages: [Cage], free_at: [Int]) -> Bool {
  (every deadline in found { deadline.is_true_of(cages, free_at) })
    and are_in_order(found)
    and every cage in cages {
      cage.parcels.is_empty() or found.any(deadline => deadline.due == due_of(cage.arrived))
    }
}

pub fn project(cages: [Cage], free_at: FreeTimes) -> List<Deadline> {
  claim are_true_of(result, cages, free_at)

  var found = List<Deadline>()
  arrivals = cages.map(cage => cage.arrived).sorted()
  for at, arrived in arrivals {
    invariant are_in_order(found)
    invariant every deadline in found { at > 0 and deadline.due <= due_of(arrivals[at - 1]) }
    invariant every done in arrivals[..at] {
      parcels_due_at(cages, due_of(done)) == 0
        or found.any(deadline => deadline.due == due_of(done))
    }

    if found.last()?.due == arrived + refund_promise { continue }
    if deadline_of(arrived, cages, free_at) is some(deadline) { found.push(deadline) }
  }

  found
}

// The deadline of the truck that came at `arrived`, unless none of its parcels is waiting.
fn deadline_of(arrived: Int, cages: [Cage], free_at: FreeTimes) -> Deadline? {
  claim if result is some(deadline) {
    deadline.due == due_of(arrived) and deadline.is_true_of(cages, free_at)
  } else {
    parcels_due_at(cages, due_of(arrived)) == 0
  }

  parcels = cages.sum(cage => if cage.arrived == arrived { cage.parcels.size } else { 0 })
  if parcels == 0 { return none }
  work = cages.sum(cage => if cage.arrived <= arrived { cage.parcels.size } else { 0 })
  due = arrived + refund_promise
  Deadline {
    due,
    parcels,
    spare: due - finish_time(free_at, work),
    at_risk: (work - opened_by(free_at, due)).clamp(0, parcels),
  }
}

// The first minute by which this many parcels could be finished.
fn finish_time(free_at: FreeTimes, parcels: Int) -> Int {
  require parcels > 0
  claim room(free_at, result - 1) < parcels <= room(free_at, result)

  // It's no sooner than if every worker were free as soon as the first is.
  soonest = free_at.min() else panic("there are four workers")
  var minute = soonest + parcels.ceil_div(free_at.size) * Station.opening.minutes
  while opened_by(free_at, minute) < parcels { minute += 1 }

  minute
}

fn opened_by(free_at: FreeTimes, minute: Int) -> Int {
  claim result == room(free_at, minute)

  free_at.sum(free => max(0, minute - free) / Station.opening.minutes)
}
