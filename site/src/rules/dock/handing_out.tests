import ../samples { boot, one_cage, pair_of, sandal }

test "four workers who are free at once don't chase the same order" {
  var season = one_cage(List.filled(4, Parcel { label: sandal, contents: pair_of(sandal) }))
  season.stock.add(sandal, 9)
  expect Dock(season, :console).jobs.map(job => job.reason)
    == [:best_value, :next_in_line, :next_in_line, :next_in_line]
}

test "a sold-out size in another cage comes before the rest of a cage that's been started" {
  labels: List<Sku> = [sandal, boot, boot, boot, boot]
  var season = one_cage(labels.map(label => Parcel { label, contents: pair_of(label) }))
  season.cages.push(Cage { ..season.cages[0], id: 2 })
  expect Dock(season, :console).jobs.map(job => job.work.sku()) == [sandal, sandal, boot, boot]
}

test "a cage is worked on from the minute that it arrives" {
  var season = one_cage([Parcel { label: sandal, contents: pair_of(sandal) }])
  season.cages[0].arrived = 60
  expect [55, 60].map(minute => run_until(season, minute).jobs.size) == [0, 1]
}
