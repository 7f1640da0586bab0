import json
import ./overrides { Worker }
import ./score { Score }

test "an override changes her dock and no other" {
  var plain = Trial(1), meddled = Trial(1)
  for worker in Worker.all { meddled.apply(:post(worker, :pairing)) }

  meddled.apply(:margin(each(0, 8)))
  meddled.apply(:protect(false))
  plain.run_until(clock.day)
  meddled.run_until(clock.day)
  expect plain.dock(:yours) == plain.dock(:untouched)
  expect meddled.dock(:untouched) == plain.dock(:untouched)
  expect meddled.dock(:oldest_first) == plain.dock(:oldest_first)
  expect meddled.dock(:yours).books.refund_waits.size < plain.dock(:yours).books.refund_waits.size
  expect plain.contenders() == [:yours, :oldest_first] and meddled.contenders() == Contender.all
}

test "the docks are offered the same orders, and stop when the season does" {
  var trial = Trial(3)
  trial.run_until(2 * clock.season_end)
  expect trial.now() == clock.season_end

  (yours, oldest) = (trial.dock(:yours).books, trial.dock(:oldest_first).books)
  expect yours.resold.total() + yours.missed.total()
    == oldest.resold.total() + oldest.missed.total()
  expect trial.lead_by_hour(:oldest_first) == List.filled(81, 0)
  expect trial.lead_by_hour(:yours).last() == yours.recovered_dollars() - oldest.recovered_dollars()
}

test "seasons 1 to 30 add up to the README's figures" {
  set_time_limit(120s)
  var console = List<Score>(), oldest = List<Score>()
  for number in 1..=30 {
    var trial = Trial(number)
    trial.run_until(clock.season_end)
    console.push(Score(trial.dock(:untouched)))
    oldest.push(Score(trial.dock(:oldest_first)))
  }

  expect console.sum(score => score.recovered_dollars) == 911_304
  expect oldest.sum(score => score.recovered_dollars) == 798_990
  expect console.sum(score => score.late_refunds) == 0
  expect oldest.sum(score => score.late_refunds) == 0
}

test "a flood can arrive already at risk, and only its refunds are late" {
  set_time_limit(120s)
  var trial = Trial(16)
  for worker in Worker.all { trial.apply(:post(worker, :cleaning)) }

  while trial.now() < clock.start_of_day(6) + 6 * clock.hour {
    expect trial.dock(:yours).deadlines().all(deadline => deadline.at_risk == 0)
    expect not trial.run_until_warned(trial.now() + clock.step_minutes)
  }

  at_risk = trial.dock(:yours).deadlines().filter(deadline => deadline.at_risk > 0)
  expect at_risk.map(deadline => (deadline.due, deadline.parcels, deadline.at_risk))
    == [(clock.start_of_day(9) + 6 * clock.hour, 75, 12)]
  trial.run_until(clock.season_end)
  score = Score(trial.dock(:yours))
  expect score.late_refunds == 12 and score.recovered_dollars == 23_426
}

// The season as it stands when Dev leaves.
fn lend_dev_at(minute: Int, season: SeasonNumber) -> Trial {
  var trial = Trial(season)
  trial.run_until(minute)
  trial.apply(:lend(:dev))
  while trial.dock(:yours).loans.back_at(:dev) is none and not trial.is_finished() {
    trial.run_until(trial.now() + clock.step_minutes)
  }

  trial
}

test "a loan waits for a rush, even for more than a working day" {
  set_time_limit(120s)
  (day_8, day_9) = (clock.start_of_day(8), clock.start_of_day(9))
  expect lend_dev_at(day_8, 75).now() == day_9 + 5 * clock.hour + 55

  var trial = lend_dev_at(day_8 + 7 * clock.hour, 1)
  expect trial.now() == day_9 + 5 * clock.hour + 35
  trial.run_until(clock.season_end)
  score = Score(trial.dock(:yours))
  expect score.recovered_dollars == 24_954 and score.late_refunds == 0
  expect trial.dock(:yours).loans.minutes == clock.hour
}

type Wait = Int where 0 <= it <= 90

test "a season plays back from its log" (number: SeasonNumber, moves: List<(Wait, Override)>) {
  set_time_limit(120s)
  var trial = Trial(number)
  for (wait, override) in moves {
    trial.run_until(trial.now() + wait)
    trial.apply(override)
  }

  trial.run_until(trial.now() + clock.hour)
  expect Trial.replay(json.decode<Log>(json.encode(trial.log()))) == trial
}

type Brief = Int where 0 <= it <= 3

fn Trial.make_moves(edit self, moves: [(Brief, Override?)]) {
  for (steps, override) in moves {
    @run_until(@now() + steps * clock.step_minutes)
    if override is some(given) { @apply(given) }
  }
}

test "a trial catches up with any other, whether that is ahead, behind or gone another way" (
  shared: [(Brief, Override?); 2],
  own: [(Brief, Override?); 1],
  others: [(Brief, Override?); 2],
  is_same_season: Bool,
) {
  set_time_limit(120s)
  var trial = Trial(1), other = Trial(if is_same_season { 1 } else { 2 })
  trial.make_moves(shared)
  other.make_moves(shared)
  trial.make_moves(own)
  other.make_moves(others)
  trial.catch_up(other.log())
  expect trial == other
}
