import ./cages { Parcel }
import ./dock { Dock }
import ./samples { boot, one_cage, pair_of }
import ./score { Score }
import ./season { Season }
import ./steering { Reason }
import ./trial { Trial }

// Plays on to this time of day, and returns her dock.
fn Trial.at(edit self, hour: Int, minute: Int, day: Int = 1) -> Dock {
  @run_until(480 * (day - 1) + 60 * (hour - 8) + minute)
  @dock(:yours)
}

// Plays to the end, and returns her sales, her refunds paid and her minutes lent.
fn Trial.finish(edit self) -> (Int, Int, Int) {
  @run_until(clock.season_end)
  score = Score(@dock(:yours))
  (score.recovered_dollars, score.refunds_paid, @dock(:yours).loans.minutes)
}

// Such as "Opening Boot 37", "Away for 45m" or "Idle".
fn doing(dock: Dock, worker: Worker) -> Text {
  if dock.job_of(worker) is some(job) {
    return "{job.work.station().title} {job.work.sku().title()}"
  }

  back_at = dock.loans.back_at(worker) else return "Idle"
  "Away for {clock.span(back_at - dock.now)}"
}

test "a lent worker finishes the job in hand, is away for an hour, and then works at once" {
  var trial = Trial(1)
  trial.apply(:lend(:dev))
  expect doing(trial.at(8, 10), :dev) == "Opening Sandal 40"
  expect doing(trial.at(8, 15), :dev) == "Away for 1h"
  expect doing(trial.at(8, 45), :dev) == "Away for 30m" and trial.at(8, 45).loans.minutes == 30
  expect doing(trial.at(9, 15), :dev) == "Opening Boot 37"
  expect trial.finish() == (24_904, 886, 60)
}

test "a loan that's called off before it begins changes nothing" {
  var trial = Trial(1)
  trial.apply(:lend(:dev))
  trial.run_until(5)
  trial.apply(:call_back(:dev))
  expect doing(trial.at(8, 15), :dev) == "Opening Sandal 40"
  expect trial.finish() == (25_174, 888, 0) and trial.dock(:yours) == trial.dock(:untouched)
}

test "a worker who's called back is there at the next step, and the rest of the hour is dropped" {
  var trial = Trial(1)
  trial.apply(:lend(:dev))
  trial.run_until(30)
  trial.apply(:call_back(:dev))
  expect doing(trial.at(8, 30), :dev) == "Away for 5m"
  expect doing(trial.at(8, 35), :dev) == "Opening Sandal 40"
  expect trial.finish() == (24_904, 885, 20)
}

test "all four can be lent at once" {
  var trial = Trial(1)
  for worker in Worker.all { trial.apply(:lend(worker)) }

  for minute in 15..=70 by 5 {
    dock = trial.at(8, minute)
    expect dock.jobs.is_empty() and dock.loans.minutes == 4 * (minute - 15)
  }

  expect trial.at(9, 15).jobs.map(job => (job.worker, job.work.station()))
    == [(:ana, :cleaning), (:ben, :cleaning), (:chi, :opening), (:dev, :opening)]
  expect trial.finish() == (24_360, 880, 240)
}

test "a loan beats a post and a pick, and the post is kept" {
  var trial = Trial(1)
  trial.apply(:post(:dev, :cleaning))
  trial.apply(:pick(5))
  trial.apply(:lend(:dev))
  left = trial.at(8, 15)
  expect doing(left, :dev) == "Away for 1h"
  expect left.jobs.count(job => job.work is :opening(opening) and opening.cage == 5) == 3
  back = trial.at(9, 15)
  expect doing(back, :dev) == "Cleaning Sneaker 38" and back.job_of(:dev)?.reason == Reason.posted
}

test "an idle worker goes at the next step" {
  var trial = Trial(1)
  trial.apply(:post(:dev, :pairing))
  expect doing(trial.at(8, 20), :dev) == "Idle"
  trial.apply(:lend(:dev))
  expect [20, 25, 80, 85].map(minute => doing(trial.at(8, minute), :dev))
    == ["Idle", "Away for 1h", "Away for 5m", "Idle"]
}

test "the hour runs on into the next morning" {
  var trial = Trial(1)
  trial.run_until(460)
  trial.apply(:lend(:ana))
  expect doing(trial.at(15, 45), :ana) == "Away for 1h"
  morning = trial.at(8, 0, day: 2)
  expect doing(morning, :ana) == "Away for 45m" and morning.loans.minutes == 15
  expect doing(trial.at(8, 45, day: 2), :ana) == "Opening Loafer 38"
}

test "the end of the season cuts the time lent short" {
  var trial = Trial(3)
  trial.run_until(clock.season_end - 30)
  trial.apply(:lend(:ben))
  expect doing(trial.at(15, 40, day: 10), :ben) == "Away for 1h"
  (sales, _, minutes) = trial.finish()
  expect (sales, minutes) == (30_159, 20)
}

test "lending a worker again starts a fresh hour, but only once they're back" {
  var trial = Trial(1)
  trial.apply(:post(:dev, :pairing))
  trial.apply(:lend(:dev))
  trial.run_until(30)
  trial.apply(:lend(:dev))
  expect doing(trial.at(8, 35), :dev) == "Away for 40m"
  trial.apply(:call_back(:dev))
  expect doing(trial.at(8, 40), :dev) == "Idle"
  trial.apply(:lend(:dev))
  expect doing(trial.at(8, 45), :dev) == "Away for 1h" and trial.finish().2 == 25 + 60
}

test "a worker who's at packing counts toward spare time only from when they're due back" {
  var trial = Trial(1)
  for worker in Worker.all { trial.apply(:lend(worker)) }

  expect trial.dock(:yours).deadlines() == trial.dock(:untouched).deadlines()

  // The first deadline is at 540. Its 22 parcels take six rounds of 15 minutes, from 75.
  first = trial.at(8, 15).deadlines()[0]
  expect (first.due, first.parcels, first.spare) == (540, 22, 375)
}

// Four workers begin on these parcels at 0, and are all lent. The rest are due at `due`.
fn lend_everyone(parcels: Size, due: Int, is_protected: Bool) -> (Dock, Season) {
  var season = one_cage(List.filled(4 + parcels, Parcel { label: boot, contents: pair_of(boot) }))
  season.cages[0].arrived = due - 1440
  var dock = Dock(season, :console)
  dock.apply(:protect(is_protected))
  for worker in Worker.all { dock.apply(:lend(worker)) }

  while dock.now < 15 { dock.step(season) }

  (dock, season)
}

fn loans_of(dock: Dock) -> List<Loan?> { Worker.all.map(worker => dock.loans.of(worker)) }

test "the last worker stays if an hour away would make a refund late, though nothing is tight" {
  // Dev alone would finish the parcel at 30. If Dev left too, it would be finished at 90.
  (in_time, _) = lend_everyone(1, 90, true)
  expect loans_of(in_time) == List.filled(4, some(Loan.away(75)))

  var (dock, season) = lend_everyone(1, 85, true)
  expect loans_of(dock) == [Loan.away(75), Loan.away(75), Loan.away(75), Loan.put_off]
  while dock.now < 30 { dock.step(season) }

  expect loans_of(dock) == [Loan.away(75), Loan.away(75), Loan.away(75), Loan.away(90)]
}

test "a rush keeps a lent worker on the dock, but cuts nobody's hour short" {
  // There are 40 minutes to spare, and each hour that's lent takes 15 of them.
  var (dock, season) = lend_everyone(24, 145, true)
  while dock.now < 75 {
    expect loans_of(dock) == [Loan.away(75), Loan.away(75), Loan.put_off, Loan.put_off]
    expect dock.jobs.map(job => job.reason) == [:rushed, :rushed]
    dock.step(season)
  }

  while dock.now < 300 { dock.step(season) }

  expect dock.loans.minutes == 240 and dock.books.refund_waits.max() == 1430
}

test "with the switch off they all leave, and turning it on brings back enough of them" {
  var (dock, season) = lend_everyone(24, 145, false)
  expect dock.jobs.is_empty() and dock.deadlines()[0].at_risk == 8
  dock.apply(:protect(true))
  dock.step(season)
  expect loans_of(dock) == [none, none, Loan.away(75), Loan.away(75)]
  expect dock.deadlines()[0].at_risk == 0
}

test "an overdue cage brings everyone back, and keeps them, even with the switch off" {
  var (dock, season) = lend_everyone(6, 30, false)
  while dock.now < 30 { dock.step(season) }

  expect dock.jobs.is_empty()
  dock.step(season)
  expect dock.jobs.map(job => job.reason) == List.filled(4, Reason.overdue)
  expect loans_of(dock).all(loan => loan is none) and dock.loans.minutes == 4 * 20

  // Two overdue parcels are left at 50, and none at 65.
  dock.apply(:lend(:ana))
  while dock.now < 50 { dock.step(season) }

  expect dock.loans.of(:ana) == Loan.put_off and dock.job_of(:ana)?.reason == Reason.overdue
  while dock.now < 65 { dock.step(season) }

  expect dock.loans.of(:ana) == Loan.away(125)
}
