import ./overrides { Override, Overrides }
import ./tally { Tally }
import ./trust { Trust }

const boot = Sku { style: :boot, size: 39 }
const plentiful = Sku { style: :sneaker, size: 37 }

const rich = Manifest { id: 1, source: :store, arrived: 0, labels: [plentiful, boot] }
const poor = Manifest { id: 2, source: :store, arrived: -100, labels: [plentiful] }
const overdue = Manifest { ..poor, arrived: -1445 }

// One pair of boots is short, at $160.
fn plan(
  cages: [Manifest],
  dirty: [Sku] = [],
  matched: [Sku] = [],
  given: [Override] = [],
  last_tight: Int? = none,
) -> Plan {
  var forecast = Tally(), overrides = Overrides()
  forecast.add(boot, 5)
  for override in given { overrides.apply(override) }

  criteria = Criteria { now: 0, overrides, trust: Trust(), last_tight }
  Plan(cages, dirty, matched, Shortages(0, forecast, _ => 0), criteria)
}

test "the best parcel of the best cage is opened first" {
  expect plan([poor, rich]).choose(none) == Choice { task: :open(rich, boot), reason: :best_value }
  expect plan([poor, rich]).dollars_an_hour(:opening) == 256  // $160 × 80% in half an hour.
}

test "a pair at a bench takes the shortage from a cage, and gets the worker" {
  washing = plan([rich], dirty: [plentiful, boot])
  expect washing.queue[0].value() == 0 and washing.dollars_an_hour(:cleaning) == 480
  expect washing.choose(none) == Choice { task: :clean(boot), reason: :best_value }
  expect plan([rich], matched: [boot]).choose(none)?.task == :pair(boot)
}

test "pairs that aren't short wait until their bench backs up, or there's nothing to open" {
  expect plan([poor], dirty: List.filled(15, plentiful)).choose(none)?.task
    == :open(poor, plentiful)
  expect plan([rich], dirty: List.filled(16, plentiful)).choose(none)?.task == :clean(plentiful)
  expect plan([rich], matched: List.filled(4, plentiful)).choose(none)?.task == :pair(plentiful)
  expect plan([], dirty: [plentiful]).choose(none)
    == Choice { task: :clean(plentiful), reason: :next_in_line }
  expect plan([]).choose(none) is none
}

test "her pick, or a cage that's rushed, beats a bench that pays more" {
  expect plan([poor], dirty: [boot], given: [:pick(2)]).choose(none)?.reason == :picked
  expect plan([poor], dirty: [boot], last_tight: 1340).choose(none)?.reason == :rushed
}

test "a posted worker stays at their station, even with nothing to do" {
  expect plan([rich], dirty: [plentiful]).choose(:cleaning)?.task == :clean(plentiful)
  expect plan([rich]).choose(:pairing) is none
}

test "a rush takes a worker from their post only while refunds are protected" {
  reasons = [true, false].map(
    is_on => plan([poor], dirty: [boot], given: [:protect(is_on)], last_tight: 1340)
      .choose(:cleaning)?.reason
  )
  expect reasons == [Reason.rushed, Reason.posted]
}

test "an overdue refund takes every worker, wherever they're posted" {
  pressed = plan([rich, overdue], dirty: List.filled(16, boot), matched: [boot], given: [
    :pick(1), :protect(each(true, false)),
  ])
  for post in [none, some(Station.opening), some(Station.cleaning), some(Station.pairing)] {
    expect pressed.choose(post) == Choice { task: :open(overdue, plentiful), reason: :overdue }
  }
}

// A bench with this many pairs, of which only the first isn't short.
fn bench(pairs: Size) -> List<Sku> {
  List.filled_by(pairs, at => if at == 0 { plentiful } else { boot })
}

test "oldest-first ignores value, and opens until a bench backs up or there's nothing to open" {
  expect oldest_first([rich, poor], bench(15), bench(3), [], 0)?.task == :open(poor, plentiful)
  expect oldest_first([rich], [], [], [], 0)?.task == :open(rich, plentiful)
  expect oldest_first([rich], bench(16), bench(4), [], 0)?.task == :clean(plentiful)
  expect oldest_first([rich], bench(15), bench(4), [], 0)?.task == :pair(plentiful)
  expect oldest_first([], bench(15), bench(4), [], 0)?.task == :pair(plentiful)
  expect oldest_first([], bench(2), bench(3), [], 0)?.task == :clean(plentiful)
  expect oldest_first([], [], bench(3), [], 0)?.task == :pair(plentiful)
  expect oldest_first([], [], [], [], 0) is none
}

test "oldest-first leaves a backed-up bench if a cage is overdue, or any deadline is tight" {
  choices = [(1000, 20), (1000, 15), (1340, -15), (1345, -20)].map(((now, spare)) => {
    refunds = [Deadline { due: 1440, parcels: 2, spare, at_risk: 0 }]
    oldest_first([rich, poor], bench(16), [], refunds, now)
  })

  expect choices == [
    Choice { task: :clean(plentiful), reason: :backed_up },
    Choice { task: :open(poor, plentiful), reason: :rushed },
    Choice { task: :open(poor, plentiful), reason: :rushed },
    Choice { task: :open(poor, plentiful), reason: :overdue },
  ]
}
