import ./cages { Cage }
import ./samples { cage_of_strays }
import ./season { Season }
import ./tally { Tally }

fn season_of(cages: List<Cage>) -> Season {
  Season { stock: Tally(), forecast: Tally(), strays: [], cages, orders: [] }
}

test "a dock with no refunds has no waits" {
  score = Score(Dock(season_of([]), :console))
  expect (score.average_wait, score.longest_wait, score.late_refunds) == (0, 0, 0)
}

test "refunds count whether they're paid, in hand or still caged" {
  season = season_of([
    cage_of_strays(-1430, 3, id: 1),
    cage_of_strays(-1425, 2, id: 2),
    cage_of_strays(-225, 5, id: 3),
  ])
  var dock = Dock(season, :oldest_first)
  for _ in 0..3 { dock.step(season) }

  // Three waited 1,445 minutes, which is late. Two are at 1,440 and five at 240.
  score = Score(dock)
  expect (score.refunds_paid, score.late_refunds) == (4, 3)
  expect (score.average_wait, score.longest_wait) == (841, 1445)
  expect wait_bands(dock) == [5, 0, 0, 0, 0, 2, 3]
}
