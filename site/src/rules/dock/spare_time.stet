// Works out how much time the dock's refund deadlines have to spare, and when to warn her.
part of dock

// When this worker will be free, if one who's on the dock with no job begins at `start`.
pub spec fn Dock.free_at(self, worker: Worker, start: Int) -> Int {
  @jobs.first_where(job => job.worker == worker)?.done_at else @loans.back_at(worker) else start
}

pub spec fn Dock.free_from(self, start: Int) -> [Int] {
  Worker.all.map(worker => @free_at(worker, start))
}

// The deadlines between steps, when a worker with no job has to wait for the next one.
pub fn Dock.deadlines(self) -> List<Deadline> {
  claim deadlines.are_true_of(result, @cages, @free_from(@now + 5))

  @deadlines_from(@next_step())
}

// A worker with no job begins at `start`, and one who's at packing when they're due back.
pub fn Dock.deadlines_from(self, start: Int) -> List<Deadline> {
  claim deadlines.are_true_of(result, @cages, @free_from(start))

  deadlines.project(@cages, @free_times(start))
}

fn Dock.free_times(self, start: Int) -> FreeTimes {
  claim every at in 0..4 { result[at] == @free_at(Worker.all[at], start) }

  var free_at: FreeTimes = [start; 4]
  for at, worker in Worker.all {
    invariant every other in 0..4 {
      free_at[other] == if other < at { @free_at(Worker.all[other], start) } else { start }
    }

    free_at[at] = @job_of(worker)?.done_at else @loans.back_at(worker) else start
  }

  free_at
}

// The last deadline that's tight at her margin, if a worker with no job begins at `start`.
fn Dock.last_tight(self, start: Int) -> Int? {
  claim every due: Int {
    (result is some(last) and due <= last)
      == deadlines.is_rushed(due, @deadlines_from(start), @overrides.margin_hours)
  }

  deadlines.last_tight(@deadlines_from(start), @overrides.margin_hours)
}

// The last tight deadline, if she has to be told of it because nothing is protecting its refunds.
pub fn Dock.warning(self) -> Int? {
  spec is_exposed = not @overrides.protects_refunds and @now < clock.season_end
  claim every due: Int {
    (result is some(last) and due <= last)
      == (is_exposed and deadlines.is_rushed(due, @deadlines(), @overrides.margin_hours))
  }

  if @overrides.protects_refunds or @is_finished() { return none }
  @last_tight(@next_step())
}
