// Finishes the jobs that are done, and sends their shoes on.
part of dock

// Takes the jobs that are done by `now` out of the workers' hands.
fn take_done(edit jobs: List<Job>, now: Int) -> List<Job> {
  claim result == (old jobs).filter(job => job.done_at <= now)
  claim jobs == (old jobs).filter(job => job.done_at > now)
  claim every shoe: Shoe {
    stocktake.in_hands(jobs, shoe) + result.sum(job => stocktake.after_work(job.work, shoe))
      == stocktake.worked_on(old jobs, now, shoe)
  }

  done = jobs.filter(job => job.done_at <= now)
  jobs.retain(job => job.done_at > now)
  done
}

fn Dock.finish_jobs(edit self, done: [Job]) {
  claim @policy == old @policy and identical(@overrides, old @overrides)
  claim @now == old @now and @cages == old @cages and @shelf.new_stock == old @shelf.new_stock
  claim @jobs == old @jobs and identical(@loans, old @loans)
  claim every shoe: Shoe {
    stocktake.set_down(self, shoe)
      == stocktake.set_down(old self, shoe) + done.sum(job => stocktake.after_work(job.work, shoe))
  }

  claim every sku: Sku {
    stocktake.gone_on_sale(self, sku)
      == stocktake.gone_on_sale(old self, sku) + done.count(job => stocktake.readies(job.work, sku))
  }

  for at, job in done {
    invariant every shoe: Shoe {
      stocktake.set_down(self, shoe)
        == stocktake.set_down(old self, shoe)
          + done[..at].sum(other => stocktake.after_work(other.work, shoe))
    }

    invariant every sku: Sku {
      stocktake.gone_on_sale(self, sku)
        == stocktake.gone_on_sale(old self, sku)
          + done[..at].count(other => stocktake.readies(other.work, sku))
    }

    @finish(job.work)
  }
}

fn Dock.finish(edit self, work: Work) {
  claim @now == old @now and @cages == old @cages and @jobs == old @jobs
  claim every shoe: Shoe {
    stocktake.set_down(self, shoe)
      == stocktake.set_down(old self, shoe) + stocktake.after_work(work, shoe)
  }

  claim every sku: Sku {
    stocktake.gone_on_sale(self, sku)
      == stocktake.gone_on_sale(old self, sku) + (if stocktake.readies(work, sku) { 1 } else { 0 })
  }

  match work {
    :opening(opening) => @finish_opening(opening)
    :cleaning(pair) => @shelf.put(pair.cleaned())
    :pairing(left, right) => _ = @sort_out(:two(left, right))
  }
}

// The customer is refunded whatever was inside.
fn Dock.finish_opening(edit self, opening: Opening) {
  @books.record_refund(@now - opening.arrived)
  was_right = @sort_out(opening.parcel.contents) == opening.parcel.label
  @trust.learn(opening.source, was_right)
  if not was_right {
    @surprises.push(Surprise { minute: @now, cage: opening.cage, parcel: opening.parcel })
  }
}

// Inspects the shoes and sends them on. If they were a pair, it returns their style and size.
fn Dock.sort_out(edit self, contents: Contents) -> Sku? {
  claim every shoe: Shoe {
    stocktake.set_down(self, shoe)
      == stocktake.set_down(old self, shoe) + stocktake.in_contents(contents, shoe)
  }

  claim identical(self, Dock {
    ..old self,
    shelf: @shelf,
    dirty: @dirty,
    rack: @rack,
    ruined_shoes: @ruined_shoes,
  })

  if contents is :two(one, other) and inspect(one, other) is some(pair) {
    if pair.is_clean() { @shelf.put(pair) } else { @dirty.push(pair) }
    return pair.sku()
  }

  for shoe in contents.shoes() {
    if shoe.condition == :ruined { @ruined_shoes += 1 } else { @rack.shoes.push(shoe) }
  }

  none
}
