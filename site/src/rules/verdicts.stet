// Explains why each parcel in the queue is or isn't credited.
import ./catalog { Sku }
import ./queue
import ./shortages { Credit }
import ./steering { Plan }

part proofs/verdicts

// `covered` is a size that's short, but whose shortage has gone to pairs ahead of this one. Those
// are at the benches or in the `cages` with these ids, which may include its own.
pub type Verdict = credited(Credit) | covered(at_benches: Bool, cages: List<Int>) | not_short

pub data Judged { label: Sku, verdict: Verdict }

// Whether the plan bears out this verdict on a parcel of the cage at `place`.
pub spec fn is_true_of(verdict: Verdict, plan: Plan, place: Int, sku: Sku) -> Bool {
  is_at_benches = plan.cleaning.any(pair => pair.sku == sku and pair.worth > 0)
    or plan.pairing.any(pair => pair.sku == sku and pair.worth > 0)
  holders = plan.queue[..place + 1].filter(line => queue.credited(line, sku) > 0)
  match verdict {
    :credited(credit) => credit.sku == sku and plan.queue[place].credits.has(credit)
    :covered(at_benches, cages) => (at_benches or cages.size > 0)
      and at_benches == is_at_benches
      and cages == holders.map(line => line.cage.id)
    :not_short => not is_at_benches and holders.is_empty()
  }
}

// The parcels of the cage at this place in the queue, with the credited ones first.
pub fn judge_parcels(plan: Plan, place: Int) -> List<Judged> {
  claim every sku: Sku {
    result.count(parcel => parcel.label == sku) == queue.declared(plan.queue[place], sku)
  }

  claim every sku: Sku {
    result.count(parcel => parcel.label == sku and parcel.verdict is :credited(_))
      == queue.credited(plan.queue[place], sku)
  }

  claim every parcel in result { is_true_of(parcel.verdict, plan, place, parcel.label) }

  line = plan.queue[place]
  var uncredited = copy line.cage.labels, judged = List<Judged>()
  credits = line.credits.sorted_by(credit => -credit.worth())
  for at, credit in credits {
    invariant every parcel in judged {
      parcel.verdict is :credited(_) and is_true_of(parcel.verdict, plan, place, parcel.label)
    }

    invariant every sku: Sku {
      judged.count(parcel => parcel.label == sku and parcel.verdict is :credited(_))
        == credits[..at].count(given => given.sku == sku)
    }

    invariant every sku: Sku {
      judged.count(parcel => parcel.label == sku) + uncredited.count(label => label == sku)
        == queue.declared(line, sku)
    }

    _ = uncredited.remove(uncredited.find(credit.sku) else panic("a credit is for a label"))
    judged.push(Judged { label: credit.sku, verdict: :credited(credit) })
  }

  rest = uncredited.map(label => Judged { label, verdict: why_uncredited(plan, place, label) })
  prove every sku: Sku {
    rest.count(parcel => parcel.label == sku and parcel.verdict is :credited(_)) == 0
  }

  judged + rest.sorted_by(parcel => parcel.verdict == :not_short)
}

fn why_uncredited(plan: Plan, place: Int, sku: Sku) -> Verdict {
  claim result is not :credited(_) and is_true_of(result, plan, place, sku)

  at_benches = (plan.cleaning + plan.pairing).any(pair => pair.sku == sku and pair.worth > 0)
  holders = plan.queue[..place + 1].filter(line => line.credits.any(credit => credit.sku == sku))
  if not at_benches and holders.is_empty() { return :not_short }
  :covered(at_benches, holders.map(line => line.cage.id))
}
