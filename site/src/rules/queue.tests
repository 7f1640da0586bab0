import ./overrides { Override }
import ./tally { Tally }

const boot = Sku { style: :boot, size: 39 }
const loafer = Sku { style: :loafer, size: 39 }
const plentiful = Sku { style: :sneaker, size: 37 }

fn cage(id: Int, labels: List<Sku>, arrived: Int = 0) -> Manifest {
  Manifest { id, source: :store, arrived, labels }
}

// Two pairs of boots at $160 are short, and two of loafers at $110. Labels are trusted 80%.
fn ranked(
  cages: [Manifest],
  given: [Override] = [],
  trust: Trust = Trust(),
  last_tight: Int? = none,
) -> List<Line> {
  var forecast = Tally(), overrides = Overrides()
  forecast.add(boot, 10)
  forecast.add(loafer, 10)
  for override in given { overrides.apply(override) }

  rank(cages, Shortages(0, forecast, _ => 0), Criteria { now: 0, overrides, trust, last_tight })
}

fn ids(lines: [Line]) -> List<Int> { lines.map(line => line.cage.id) }

test "an empty dock has an empty queue" { expect ranked([]).is_empty() }

test "a second cage of boots is worth nothing once the first fills the shortage" {
  lines = ranked([cage(1, [boot, boot]), cage(2, [boot, boot]), cage(3, [loafer, plentiful])])
  expect lines.map(line => (line.cage.id, line.value())) == [(1, 256), (3, 88), (2, 0)]
}

test "a shortage that the first cage can't fill is shared with the next" {
  lines = ranked([cage(1, [boot]), cage(2, [boot, boot, boot])])
  expect lines.map(line => (line.cage.id, line.value())) == [(1, 128), (2, 128)]
}

test "cages go by what they pay for each parcel, and a tie goes to the oldest" {
  big = cage(1, [boot, boot, plentiful, plentiful, plentiful])
  expect ids(ranked([big, cage(2, [loafer])])) == [2, 1]
  expect ids(ranked([cage(1, [plentiful]), cage(2, [plentiful], arrived: -5)])) == [2, 1]
}

test "the same labels are worth less from a source that has been wrong" {
  var trust = Trust()
  for _ in 0..10 { trust.learn(:post, false) }

  lines = ranked([Manifest { ..cage(1, [boot]), source: :post }, cage(2, [boot])], trust: trust)
  expect lines.map(line => (line.cage.id, line.value())) == [(2, 128), (1, 64)]
}

test "overdue cages come first, oldest first, even if held, and take the credit for what they hold" {
  cages = [
    cage(1, [boot, boot]),
    cage(2, [boot], arrived: -1445),
    cage(3, [plentiful], arrived: -1500),
  ]
  lines = ranked(cages, [:pick(1), :hold(3)])
  expect lines.map(line => (line.cage.id, line.value())) == [(3, 0), (2, 128), (1, 128)]
}

test "picks keep her order, and a held cage goes last" {
  cages = [cage(1, [boot]), cage(2, [loafer]), cage(3, [plentiful]), cage(4, [plentiful])]
  expect ids(ranked(cages, [:pick(4), :pick(3), :hold(1)])) == [4, 3, 2, 1]
}

test "the rush beats her picks and holds, unless she has stopped protecting refunds" {
  arrivals = [-1445, -1400, -1300, -1200, 0, 0]
  numbered = List.filled_by(arrivals.size, at => cage(at + 1, [boot], arrived: arrivals[at]))
  given: List<Override> = [:hold(1), :hold(2), :pick(6), :pick(4)]
  expect ids(ranked(numbered, given, last_tight: 300)) == [1, 2, 3, 4, 6, 5]
  expect ids(ranked(numbered, given + [:protect(false)], last_tight: 300)) == [1, 6, 4, 3, 5, 2]
}

test "a cage that's due by the last tight deadline is rushed, and is overdue only after its promise" {
  cages = [-1135, -1140, -1440, -1445].map(arrived => cage(-arrived, [boot], arrived: arrived))
  expect ranked(cages, last_tight: 300).map(line => (line.cage.id, line.lane))
    == [(1445, :overdue), (1440, :rushed), (1140, :rushed), (1135, :by_value)]
}
