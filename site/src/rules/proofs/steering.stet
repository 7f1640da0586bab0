part of steering

// With no size short and nothing overridden, the console and oldest-first choose the same job.
pub proof fn agrees_with_oldest_first(
  cages: [Manifest],
  dirty: [Sku],
  matched: [Sku],
  refunds: [Deadline],
  shortages: Shortages,
  criteria: Criteria,
) {
  require queue.goes_by_age(shortages, criteria)
  require criteria.last_tight == deadlines.last_tight(refunds, 0)
  require every deadline in refunds {
    cages.any(cage => deadlines.due_of(cage.arrived) == deadline.due)
  }

  claim if Plan(cages, dirty, matched, shortages, criteria) returns plan
      and plan.choose(none) returns console
      and oldest_first(cages, dirty, matched, refunds, criteria.now) returns oldest {
    console == oldest
  }

  if Plan(cages, dirty, matched, shortages, criteria) returns plan {
    prove plan.queue.first()?.cage == cages.min_by(cage => (cage.arrived, cage.id))
    prove every pair in plan.cleaning { pair.worth == 0 }
    prove every pair in plan.pairing { pair.worth == 0 }
    prove every line in plan.queue {
      if line.credits.first() is some(credit) { queue.credited(line, credit.sku) == 0 }
    }

    prove every line in plan.queue { line.credits.is_empty() }
    prove best_of(plan.cleaning)?.sku == dirty.first()
    prove best_of(plan.pairing)?.sku == matched.first()
    prove every station: Station { plan.dollars_an_hour(station) == 0 }
  }
}
