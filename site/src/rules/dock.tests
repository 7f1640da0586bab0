// Tests of a dock as a whole. The parts in dock/ have tests of their own, which share `run_until`,
// and loans.tests covers lending.
import ./cages { Source }
import ./catalog { skus }
import ./overrides { MarginHours }
import ./plain { Errand }
import ./samples { one_cage, pair_of, sandal }
import ./season { Order, SeasonNumber }
import ./shoes { Condition, Side }

fn run_until(season: Season, minute: Int) -> Dock {
  var dock = Dock(season, :console)
  while dock.now < minute { dock.step(season) }

  dock
}

test "a returned pair rescues one order, at the price of that day" {
  orders = [10, 960, 965].map(minute => Order { minute, sku: sandal })
  dock = run_until(one_cage([Parcel { label: sandal, contents: pair_of(sandal) }], orders), 965)
  expect dock.books.recovered_dollars() == 84
  expect (dock.books.resold.total(), dock.books.missed.total()) == (1, 2)
  expect dock.books.refund_waits == [115]
}

test "a finished season stands still" {
  season = Season(1)
  var dock = run_until(season, clock.season_end)
  finished = copy dock
  dock.step(season)
  expect dock.is_finished() and dock == finished
}

test "the console recovers more than oldest-first" {
  season = Season(each(1, 2, 3, 4, 5))
  var oldest = Dock(season, :oldest_first)
  while not oldest.is_finished() { oldest.step(season) }

  expect run_until(season, clock.season_end).books.recovered_dollars()
    > oldest.books.recovered_dollars()
}

test "in a season with no shortages, the console and oldest-first do just the same work" {
  season = Season { ..Season(each(1, 2, 3)), forecast: Tally() }
  var console = Dock(season, :console), oldest = Dock(season, :oldest_first)
  while not console.is_finished() {
    expect console.jobs == oldest.jobs
    console.step(season)
    oldest.step(season)
  }

  expect console.books == oldest.books
}

// The tests below play whole seasons for a supervisor who does things at random.

type Place = Int where 0 <= it < 30

type Whim =
  | pick(Place)
  | hold(Place)
  | release(Place)
  | move_pick(Place, before: Place?)
  | post(Worker, Station?)
  | margin(MarginHours)
  | protect(Bool)
  | lend(Worker)
  | call_back(Worker)

// She releases and moves the cages that she has marked and can still see, as she would on the page.
fn override_for(whim: Whim, dock: Dock) -> Override {
  ids = dock.cages.map(cage => cage.id)
  picked = dock.overrides.picked.filter(id => ids.has(id))
  held = dock.overrides.held.filter(id => ids.has(id))
  match whim {
    :pick(at) => :pick(cage_at(ids, at))
    :hold(at) => :hold(cage_at(ids, at))
    :release(at) => :release(cage_at(picked + held, at))
    :move_pick(at, before) => :move_pick(cage_at(picked, at), before.map(to => cage_at(picked, to)))
    :post(worker, station) => :post(worker, station)
    :margin(hours) => :margin(hours)
    :protect(is_on) => :protect(is_on)
    :lend(worker) => :lend(worker)
    :call_back(worker) => :call_back(worker)
  }
}

// No cage has the id 0.
fn cage_at(ids: [Int], place: Place) -> Int {
  if ids.is_empty() { 0 } else { ids[place % ids.size] }
}

fn shoes_in(work: Work) -> List<Shoe> {
  match work {
    :opening(opening) => opening.parcel.contents.shoes()
    :cleaning(pair) => [pair.left, pair.right]
    :pairing(left, right) => [left, right]
  }
}

fn shoes_caged(cages: [Cage]) -> List<Shoe> {
  cages.flat_map(cage => cage.parcels.flat_map(parcel => parcel.contents.shoes()))
}

// Each sound shoe that came in is still on the dock, or is half of a pair that went on sale.
fn expect_every_shoe_accounted_for(dock: Dock, season: Season) {
  received = season.strays + shoes_caged(season.cages.filter(cage => cage.arrived <= dock.now))
  on_dock = shoes_caged(dock.cages)
    + dock.rack.shoes
    + dock.jobs.flat_map(job => shoes_in(job.work))
    + dock.dirty.flat_map(pair => [pair.left, pair.right])
  for sku in skus {
    for side in Side.all {
      shelved = dock.shelf.returned.of(sku) + dock.books.resold.of(sku)
      expect count_sound(received, sku, side) == count_sound(on_dock, sku, side) + shelved
    }
  }
}

fn count_sound(shoes: [Shoe], sku: Sku, side: Side) -> Int {
  shoes.count(shoe => shoe.sku == sku and shoe.side == side and shoe.condition != :ruined)
}

fn expect_overdue_first(dock: Dock) {
  if dock.cages.all(cage => dock.now - cage.arrived <= 3 * 480) { return }
  expect dock.is_finished() or dock.jobs.size == Worker.all.size
  for job in dock.jobs {
    is_new = job.done_at == dock.now + job.work.station().minutes
    if is_new {
      expect job.work is :opening(opening) and dock.now - opening.arrived > 3 * 480
    }
  }
}

fn expect_no_order_promised_twice(dock: Dock) {
  plan = dock.plan()
  at_benches = (plan.cleaning + plan.pairing).filter(pair => pair.worth > 0).map(pair => pair.sku)
  promised = at_benches + plan.queue.flat_map(line => line.credits.map(credit => credit.sku))
  for sku in skus {
    expect dock.shortages().of(sku) == plain.short_by(dock, sku)
    expect promised.count(pair => pair == sku) <= plain.short_by(dock, sku)
  }
}

// Unless a pick or a refund is pressing, nobody opens a parcel that the shelf can do without while
// one that it needs is in a cage that she hasn't held back. This goes by labels, and not by lanes.
fn expect_short_sizes_first(dock: Dock) {
  is_pressed = dock.cages.any(cage => dock.overrides.picked.has(cage.id))
    or plain.deadlines(dock, dock.now).any(row => row.spare < 60 * dock.overrides.margin_hours + 20)
  if dock.policy != :console or is_pressed { return }

  at_benches = dock.dirty.map(pair => pair.sku()) + dock.rack.matched()
  needed = skus.filter(sku => plain.short_by(dock, sku) > at_benches.count(pair => pair == sku))
  is_one_waiting = dock.cages.any(
    cage => not dock.overrides.held.has(cage.id)
      and cage.parcels.any(parcel => needed.has(parcel.label))
  )
  for worker in Worker.all {
    if is_one_waiting and dock.choose_for(worker)?.task is some(:open(_, label)) {
      expect needed.has(label)
    }
  }
}

// Take away its shortages and her overrides, and the console would choose as oldest-first does.
fn expect_same_job_unless_short(dock: Dock) {
  console = Dock {
    ..dock,
    policy: :console,
    overrides: Overrides(),
    loans: Loans(),
    forecast: Tally(),
  }

  oldest = Dock { ..dock, policy: :oldest_first, loans: Loans() }
  for worker in Worker.all {
    expect console.choose_for(worker) == oldest.choose_for(worker)
  }
}

fn errand_of(choice: Choice) -> Errand {
  reason = choice.reason
  match choice.task {
    :open(cage, sku) => Errand { station: :opening, cage: cage.id, sku, reason }
    :clean(sku) => Errand { station: :cleaning, cage: none, sku, reason }
    :pair(sku) => Errand { station: :pairing, cage: none, sku, reason }
  }
}

fn expect_plain_answers(dock: Dock) {
  expect dock.deadlines() == plain.deadlines(dock, dock.now + 5)
  expect dock.deadlines_from(dock.now) == plain.deadlines(dock, dock.now)

  (plan, sheet) = (dock.plan(), plain.sheet(dock, dock.now + 5))
  expect plan.cleaning.map(pair => (pair.sku, pair.worth)) == sheet.cleaning
  expect plan.pairing.map(pair => (pair.sku, pair.worth)) == sheet.pairing
  expect plan.queue.map(line => (line.cage.id, line.lane, line.value()))
    == sheet.queue.map(line => (line.cage.id, line.lane, line.dollars))
  expect plan.queue.map(line => line.credits.map(credit => credit.worth()))
    == sheet.queue.map(line => line.worths.filter(worth => worth > 0))

  handed_out = plain.sheet(dock, dock.now)
  for worker in Worker.all {
    expect dock.choose_for(worker).map(errand_of) == match dock.policy {
      :console =>
        handed_out.errand(dock.overrides.posts.get(worker), dock.overrides.protects_refunds)
      :oldest_first => plain.oldest_errand(dock)
    }
  }
}

// Each order takes a new pair, takes a returned one at that day's price, or is missed.
fn expect_orders_served(dock: Dock, before: Dock, season: Season) {
  var earned = 0
  wanted = season.orders.filter(order => order.minute == dock.now)
  for sku in skus {
    new = before.shelf.new_stock.of(sku) - dock.shelf.new_stock.of(sku)
    resold = dock.books.resold.of(sku) - before.books.resold.of(sku)
    missed = dock.books.missed.of(sku) - before.books.missed.of(sku)
    expect new + resold + missed == wanted.count(order => order.sku == sku)
    expect missed == 0 or dock.shelf.on_sale(sku) == 0
    earned += resold * plain.price_on(sku.style, dock.now / 480 + 1)
  }

  expect dock.books.recovered_dollars() == before.books.recovered_dollars() + earned
}

// Each parcel that's opened is refunded, and counts for or against its own source's labels.
fn expect_openings_recorded(dock: Dock, before: Dock, season: Season) {
  var waits = copy before.books.refund_waits
  var trust = copy before.trust
  var wrong = before.surprises.size
  for job in before.jobs {
    if job.done_at == dock.now and job.work is :opening(opening) {
      cage = season.cages.first_where(sent => sent.id == opening.cage) else panic("it was sent")
      was_right = Side.all.all(
        side => count_sound(opening.parcel.contents.shoes(), opening.parcel.label, side) == 1
      )
      waits.push(dock.now - cage.arrived)
      trust.learn(cage.source, was_right)
      if not was_right { wrong += 1 }
    }
  }

  expect dock.books.refund_waits == waits and dock.trust == trust and dock.surprises.size == wrong
}

// Nobody who's away has a job, and only the steps that they're away for count as lent.
fn expect_loans_kept(dock: Dock, before: Dock, season: Season) {
  arrivals = season.cages.filter(cage => cage.arrived == dock.now)
  expect Worker.all.map(worker => dock.loans.of(worker)) == plain.loans_after_step(before, arrivals)
  expect dock.jobs.all(job => not dock.loans.is_away(job.worker))
  away = Worker.all.count(worker => before.loans.of(worker) is some(:away(_)))
  expect dock.loans.minutes == before.loans.minutes + 5 * away
}

fn expect_cages_as_sent(dock: Dock, season: Season) {
  for cage in dock.cages {
    sent = season.cages.first_where(other => other.id == cage.id) else panic("it was sent")
    expect (cage.source, cage.arrived) == (sent.source, sent.arrived)
    expect cage.parcels.all(parcel => sent.parcels.has(parcel))
  }
}

// `promised` has each deadline that has shown time to spare since the switch was last off. None of
// their parcels is ever left waiting past it, or begun too late.
fn expect_promises_kept(dock: Dock, edit promised: Set<Int>) {
  if dock.policy == :console and not dock.overrides.protects_refunds {
    promised = Set()
    return
  }

  for deadline in dock.deadlines() {
    if deadline.at_risk == 0 { _ = promised.add(deadline.due) }
  }

  for cage in dock.cages {
    if promised.has(cage.arrived + 1440) { expect dock.now - cage.arrived <= 1440 }
  }

  for job in dock.jobs {
    if job.work is :opening(opening) and promised.has(opening.arrived + 1440) {
      expect job.done_at - opening.arrived <= 1440
    }
  }
}

// She goes round her whims again and again, so that they last all season.
fn play(season: Season, policy: Policy, whims: [Whim], until: Int, pause: Int) {
  var dock = Dock(season, policy), turn = 0, promised = Set<Int>()
  expect_overdue_first(dock)
  while dock.now < until {
    if dock.now % pause == 0 {
      for _ in 0..min(3, whims.size) {
        dock.apply(override_for(whims[turn % whims.size], dock))
        turn += 1
      }

      expect_cages_as_sent(dock, season)
      expect_no_order_promised_twice(dock)
      expect_short_sizes_first(dock)
      expect_same_job_unless_short(dock)
      expect_plain_answers(dock)
    }

    expect_promises_kept(dock, edit promised)
    before = copy dock
    dock.step(season)
    expect_promises_kept(dock, edit promised)
    expect_orders_served(dock, before, season)
    expect_openings_recorded(dock, before, season)
    expect_loans_kept(dock, before, season)
    expect_overdue_first(dock)
    if dock.now % (4 * pause) == 0 { expect_every_shoe_accounted_for(dock, season) }
  }
}

test "the rules hold all season, whatever she overrides" (
  number: SeasonNumber,
  policy: Policy,
  whims: List<Whim>,
) {
  set_time_limit(120s)
  play(Season(number), policy, whims, clock.season_end, 2 * clock.hour)
}

test "the rules hold all season, as she picks, reorders, holds and releases cages" {
  set_time_limit(120s)
  play(
    Season(each(1, 9999)),
    :console,
    [
      :pick(3), :pick(8), :pick(12), :move_pick(2, 0), :hold(0), :move_pick(0, none), :release(1),
      :hold(5), :release(2), :release(0), :protect(each(true, false)),
    ],
    clock.season_end,
    clock.hour,
  )
}

test "the rules hold all season, as she lends every worker again and again" {
  set_time_limit(120s)
  play(
    Season(each(1, 16)),
    :console,
    [
      :lend(:ana), :lend(:ben), :protect(each(true, false)), :lend(:chi), :lend(:dev),
      :protect(true), :call_back(:ben),
    ],
    clock.season_end,
    clock.hour,
  )
}

// A made-up season never has these: a pile that starts overdue, any two shoes in one parcel, or
// every cage competing for the same few orders.

type Kind = Int where 0 <= it < 3
type Steps = Int where -12 <= it <= 12
type Few = Int where 0 <= it <= 6
data Single { kind: Kind, side: Side, condition: Condition }
type Packing = honest(Condition) | single(Single) | odd(Single, Single)

data Load { source: Source, is_old: Bool, steps: Steps, parcels: List<(Kind, Packing)> }
  where 1 <= parcels.size <= 8

const kinds = [sandal, Sku { style: :sandal, size: 42 }, Sku { style: :boot, size: 37 }]

fn Single.shoe(self) -> Shoe {
  Shoe { sku: kinds[@kind], side: @side, condition: @condition }
}

// It arrives within an hour of the start, or else its refunds fall due within an hour of it.
fn Load.cage(self, id: Int) -> Cage {
  parcels = @parcels.map(((kind, packing)) => Parcel {
    label: kinds[kind],
    contents: match packing {
      :honest(condition) => pair_of(kinds[kind], condition)
      :single(only) => :one(only.shoe())
      :odd(one, other) => :two(one.shoe(), other.shoe())
    },
  })

  Cage { id, source: @source, arrived: 5 * @steps - (if @is_old { 1440 } else { 0 }), parcels }
}

test "the rules hold at every step on a crowded dock" (
  loads: List<Load>,
  strays: List<Single>,
  wanted: [Few; 3],
  orders: List<Kind>,
  policy: Policy,
  whims: List<Whim>,
) {
  set_time_limit(120s)
  var forecast = Tally()
  for kind, sku in kinds { forecast.add(sku, 5 * wanted[kind]) }

  season = Season {
    stock: Tally(),
    forecast,
    strays: strays.map(stray => stray.shoe()),
    cages: List.filled_by(loads.size, at => loads[at].cage(at + 1)),
    orders: List.filled_by(orders.size, at => Order {
      minute: 10 * (at + 1),
      sku: kinds[orders[at]],
    }),
  }

  play(season, policy, whims, 3 * clock.hour, clock.step_minutes)
}
