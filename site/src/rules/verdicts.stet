// Explains why each parcel in the queue is or isn't credited.
import ./catalog { Sku }
import ./shortages { Credit }
import ./steering { Plan }

// `covered` is a size that's short, but whose shortage has gone to pairs ahead of this one. Those
// are at the benches or in the `cages` with these ids, which may include its own.
pub type Verdict = credited(Credit) | covered(at_benches: Bool, cages: List<Int>) | not_short

pub data Judged { label: Sku, verdict: Verdict }

// The parcels of the cage at this place in the queue, with the credited ones first.
pub fn judge_parcels(plan: Plan, place: Int) -> List<Judged> {
  line = plan.queue[place]
  var uncredited = copy line.cage.labels, judged = List<Judged>()
  for credit in line.credits.sorted_by(credit => -credit.worth()) {
    _ = uncredited.remove(uncredited.find(credit.sku) else panic("a credit is for a label"))
    judged.push(Judged { label: credit.sku, verdict: :credited(credit) })
  }

  rest = uncredited.map(label => Judged { label, verdict: why_uncredited(plan, place, label) })
  judged + rest.sorted_by(parcel => parcel.verdict == :not_short)
}

fn why_uncredited(plan: Plan, place: Int, sku: Sku) -> Verdict {
  at_benches = (plan.cleaning + plan.pairing).any(pair => pair.sku == sku and pair.worth > 0)
  holders = plan.queue[..place + 1].filter(line => line.credits.any(credit => credit.sku == sku))
  if not at_benches and holders.is_empty() { return :not_short }
  :covered(at_benches, holders.map(line => line.cage.id))
}
