// Gives each free worker a job, and takes its work from the cages or the benches.
part of dock

// The plan is made afresh for each worker, since the one before may have filled a shortage, or
// used up a deadline's spare time.
fn Dock.assign_workers(edit self) {
  proved require every job in @jobs { job.began() < @now }
  proved require if @has_overdue() {
    every worker: Worker { not @loans.is_away(worker) }
  }

  claim every due: Int {
    if @is_protected() and punctuality.is_on_course(old self, due, @now) {
      punctuality.is_on_course(self, due, @now + 5)
    }
  }

  claim @puts_overdue_first() and @keeps_everyone_busy()
  claim every cage in @cages { cage.came_with(old @cages) }
  claim every job in old @jobs { @jobs.has(job) }
  claim every job in @jobs { (old @jobs).has(job) or job.began() == @now }
  claim every shoe: Shoe {
    stocktake.on_dock(self, shoe) == stocktake.on_dock(old self, shoe)
  }

  claim identical(self, Dock { ..old self, cages: @cages, jobs: @jobs, dirty: @dirty, rack: @rack })

  for at, worker in Worker.all {
    invariant every earlier in Worker.all[..at] { @is_taken(earlier) or not @has_work_for(earlier) }
    invariant if @has_overdue() {
      (every earlier in Worker.all[..at] { @is_busy(earlier) }) and every job in @jobs {
        if job.began() == @now { job.opens_overdue(@now) and job.opens_oldest(@cages) }
      }
    }

    // Once there's slack, it no longer matters what the rest of them do.
    invariant every due: Int {
      if @is_protected() and punctuality.is_on_course(old self, due, @now) {
        punctuality.is_on_course(self, due, @now)
          and (punctuality.has_slack(self, due)
            or every earlier in Worker.all[..at] { @is_taken(earlier) })
      }
    }

    if @job_of(worker) is none and not @loans.is_away(worker) { @assign(worker) }
  }

  prove every due: Int {
    if @is_protected() and punctuality.is_on_course(old self, due, @now) {
      punctuality.is_on_course(self, due, @now + 5)
    }
  } by {
    punctuality.survives_the_wait(self, due)
  }
}

fn Dock.assign(edit self, worker: Worker) {
  proved require not @is_taken(worker)
  claim every cage in @cages { cage.came_with(old @cages) }
  claim every shoe: Shoe {
    stocktake.on_dock(self, shoe) == stocktake.on_dock(old self, shoe)
  }

  claim identical(self, Dock { ..old self, cages: @cages, jobs: @jobs, dirty: @dirty, rack: @rack })
  claim if @has_overdue() { old @has_overdue() }
  claim every other: Worker {
    if @has_work_for(other) { old @has_work_for(other) }
  }

  claim @jobs == old @jobs
    or (@jobs.last() is some(job) and @jobs == old @jobs + [job] and job.began() == @now)

  claim @is_busy(worker) or not @has_work_for(worker)
  claim if (old self).choose_for(worker) returns some(chosen) {
    @jobs.last() is some(job)
      and job.worker == worker
      and job.work.does(chosen.task)
      and job.reason == chosen.reason
  }

  // While any refund is overdue, a free worker opens the oldest cage, whatever has been overridden.
  claim if old @has_overdue() {
    @jobs.last() is some(job)
      and @jobs == old @jobs + [job]
      and job.worker == worker
      and job.opens_overdue(@now)
      and job.opens_oldest(old @cages)
  }

  claim every due: Int {
    if punctuality.has_slack(old self, due) { punctuality.has_slack(self, due) }
  }

  claim every due: Int {
    if @is_protected() and punctuality.is_on_course(old self, due, @now) {
      punctuality.is_on_course(self, due, @now)
        and (punctuality.has_slack(self, due) or @is_busy(worker))
    }
  }

  choice = @choose_for(worker) else return
  work = @take_work(choice.task) else panic("a task is only chosen from work that's waiting")
  job = Job { worker, work, reason: choice.reason, done_at: @now + work.station().minutes }
  @jobs.push(job)
  prove every due: Int {
    if @is_protected() and punctuality.is_on_course(old self, due, @now) {
      punctuality.is_on_course(self, due, @now)
    }
  } by {
    punctuality.survives_a_job(old self, self, job, due)
  }
}

fn Dock.choose_for(self, worker: Worker) -> Choice? {
  claim if @has_overdue() { steering.opens_overdue(result, @now) }
  claim if @has_overdue() and result is some(choice) and choice.task is :open(chosen, _) {
    every cage in @cages { chosen.arrived <= cage.arrived }
  }

  // While refunds are protected, any tight deadline sends every free worker to the oldest cage.
  spec margin = if @policy == :console { @overrides.margin_hours } else { 0 }
  claim if @is_protected()
      and @deadlines_from(@now).any(deadline => deadline.spare < 60 * margin + 20) {
    result is some(choice)
      and choice.task is :open(chosen, _)
      and every cage in @cages { chosen.arrived <= cage.arrived }
  }

  claim if result is some(choice) { @is_waiting(choice.task) } else { not @has_work_for(worker) }

  claim every due: Int {
    if @is_protected() and not punctuality.has_slack(self, due) {
      result is some(choice)
        and choice.task is :open(chosen, _)
        and deadlines.due_of(chosen.arrived) <= due
    }
  }

  prove every due: Int {
    if not punctuality.has_slack(self, due) {
      @cages.any(cage => deadlines.due_of(cage.arrived) == due)
        and if @deadlines_from(@now) returns found { found.any(deadline => deadline.spare < 20) }
    }
  } by {
    punctuality.is_tight_without_slack(self, due)
  }

  match @policy {
    :console => @plan_from(@now).choose(@overrides.posts.get(worker))
    :oldest_first => steering.oldest_first(
      @manifests(),
      @dirty.map(pair => pair.sku()),
      @rack.matched(),
      @deadlines_from(@now),
      @now,
    )
  }
}

spec fn Dock.is_waiting(self, task: Task) -> Bool {
  match task {
    :open(wanted, label) => @cages.any(cage => wanted.describes(cage)) and wanted.labels.has(label)
    :clean(sku) => @dirty.any(pair => pair.left.sku == sku)
    :pair(sku) => @rack.pairs_of(sku) > 0
  }
}

fn Dock.take_work(edit self, task: Task) -> Work? {
  proved require @is_waiting(task)
  claim result is not none
  claim every cage in @cages { cage.came_with(old @cages) }
  claim every worker: Worker {
    if @has_work_for(worker) { old @has_work_for(worker) }
  }

  claim if result is some(work) { work.does(task) }
  claim if task is :open(cage, _) {
    deadlines.lack_one_parcel(@cages, old @cages, cage.arrived)
  } else {
    @cages == old @cages
  }

  claim if @has_overdue() { old @has_overdue() }
  claim if result is some(work) {
    every shoe: Shoe {
      stocktake.on_dock(self, shoe) + stocktake.in_work(work, shoe)
        == stocktake.on_dock(old self, shoe)
    }
  }

  claim identical(self, Dock { ..old self, cages: @cages, dirty: @dirty, rack: @rack })

  match task {
    :open(cage, label) => :opening(try @take_parcel(cage, label))
    :clean(sku) => :cleaning(@dirty.remove(try @dirty.find_where(pair => pair.sku() == sku)))
    :pair(sku) => :pairing(try @rack.take_shoe(sku, :left), try @rack.take_shoe(sku, :right))
  }
}

fn Dock.take_parcel(edit self, wanted: Manifest, label: Sku) -> Opening? {
  claim if old @is_waiting(:open(wanted, label)) { result is not none }
  claim if result is not none {
    deadlines.lack_one_parcel(@cages, old @cages, wanted.arrived)
  }

  claim if result is some(opening) {
    opening.is_from(wanted)
      and opening.parcel.label == label
      and (old @cages).any(cage => wanted.describes(cage) and cage.parcels.has(opening.parcel))
  }

  claim every cage in @cages { cage.came_with(old @cages) }
  claim if result is some(opening) {
    every shoe: Shoe {
      stocktake.in_cages(@cages, shoe) + stocktake.in_contents(opening.parcel.contents, shoe)
        == stocktake.in_cages(old @cages, shoe)
    }
  }

  claim identical(self, Dock { ..old self, cages: @cages })

  at = try @cages.find_where(cage => cage.id == wanted.id and cage.manifest() == wanted)
  edit cage = @cages[at]
  parcel = cage.parcels.remove(try cage.parcels.find_where(parcel => parcel.label == label))
  opening = Opening { cage: cage.id, source: cage.source, arrived: cage.arrived, parcel }
  if cage.parcels.is_empty() { _ = @cages.remove(at) }
  opening
}
