import ../samples { one_cage, pair_of, sandal }

test "an idle worker counts from now while jobs are handed out, and otherwise from the next step" {
  season = one_cage(List.filled(2, Parcel { label: sandal, contents: pair_of(sandal) }))
  var dock = Dock(season, :console)
  dock.cages = season.cages

  // The cage is due at 1,340, and two workers are idle.
  expect dock.deadlines_from(dock.now).map(deadline => deadline.spare) == [1325]
  expect dock.deadlines().map(deadline => deadline.spare) == [1320]
}
