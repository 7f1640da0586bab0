import ./season { SeasonNumber }

fn save(revision: Int, minute: Int, season: SeasonNumber = 1) -> Save {
  Save { log: Flat(Log { season, minute }), revision }
}

test "a later move beats any clock, and a clock beats the move that it carries on" {
  expect newest(save(1, 900), save(2, 10), save(1, 905)) == save(2, 10)
  expect newest(save(2, 15), save(2, 10), save(1, 905)) == save(2, 15)
  expect newest(save(2, 15), save(2, 10), save(2, 480)) == save(2, 480)
}

test "of two moves at the same moment, every window takes the one that's saved" {
  (first, second) = (save(2, 0, season: 7), save(2, 0, season: 8))
  expect newest(second, each(first, second), each(first, second)) == second
}

test "what an earlier version saved counts as a move of its own" {
  saved = json.decode<Save>(`{"season":3,"entries":[],"minute":20}`)
  expect newest(saved, save(5, 900), none) == save(6, 20, season: 3)
}
