import ./cages { Manifest }
import ./overrides { Overrides }
import ./queue { Criteria }
import ./shortages { Shortages }
import ./tally { Tally }
import ./trust { Trust }

test "a parcel is credited, covered by what's ahead of it, or not short" {
  (boot, plentiful) = (Sku { style: :boot, size: 39 }, Sku { style: :sneaker, size: 37 })
  var forecast = Tally()
  forecast.add(boot, 10)
  cages = [
    Manifest { id: 7, source: :store, arrived: 0, labels: [plentiful, boot, boot] },
    Manifest { id: 8, source: :store, arrived: 0, labels: [plentiful, plentiful, plentiful, boot] },
  ]
  criteria = Criteria { now: 0, overrides: Overrides(), trust: Trust() }
  plan = Plan(cages, [boot], [], Shortages(0, forecast, _ => 0), criteria)

  expect judge_parcels(plan, 0) == [
    Judged { label: boot, verdict: :credited(Credit { sku: boot, sale: 160, markdown: 0 }) },
    Judged { label: boot, verdict: :covered(true, [7]) },
    Judged { label: plentiful, verdict: :not_short },
  ]
  expect judge_parcels(plan, 1)[0] == Judged { label: boot, verdict: :covered(true, [7]) }
}

test "a cage's own parcels can fill a shortage, wherever it is in the queue" {
  place = each(0..4)
  (boot, plentiful) = (Sku { style: :boot, size: 39 }, Sku { style: :sneaker, size: 37 })
  var forecast = Tally(), overrides = Overrides()
  forecast.add(boot, 5)
  for id in 0..4 { overrides.apply(:pick(id)) }

  cages = List.filled_by(4, id => Manifest {
    id,
    source: :store,
    arrived: 0,
    labels: if id == place { [boot, boot] } else { [plentiful] },
  })

  plan = Plan(cages, [], [], Shortages(0, forecast, _ => 0), Criteria {
    now: 0,
    overrides,
    trust: Trust(),
  })

  expect judge_parcels(plan, place).map(parcel => parcel.verdict)
    == [:credited(Credit { sku: boot, sale: 160, markdown: 0 }), :covered(false, [place])]
}
