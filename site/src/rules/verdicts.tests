import ./cages { Manifest }
import ./overrides { Overrides }
import ./queue { Outlook }
import ./shortages { Shortages }
import ./tally { Tally }
import ./trust { Trust }

test "a parcel is credited, covered by what's ahead of it, or not short" {
  (boot, plentiful) = (Sku { style: :boot, size: 39 }, Sku { style: :sneaker, size: 37 })
  var forecast = Tally()
  forecast.add(boot, 10)
  cages = [
    Manifest { id: 7, source: :store, arrived: 0, labels: [plentiful, boot, boot] },
    Manifest { id: 8, source: :store, arrived: 0, labels: [plentiful, plentiful, plentiful, boot] },
  ]
  outlook = Outlook { now: 0, overrides: Overrides(), trust: Trust() }
  plan = Plan(cages, [boot], [], Shortages(0, forecast, _ => 0), outlook)

  expect judge_parcels(plan, 0) == [
    Judged { label: boot, verdict: :credited(Credit { sku: boot, sale: 160, markdown: 0 }) },
    Judged { label: boot, verdict: :covered(true, [7]) },
    Judged { label: plentiful, verdict: :not_short },
  ]
  expect judge_parcels(plan, 1)[0] == Judged { label: boot, verdict: :covered(true, [7]) }
}
