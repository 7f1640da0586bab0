test "a day runs from eight to four, and the last one closes" {
  expect (day_number(0), time_of_day(0)) == (1, "08:00")
  expect (day_number(475), time_of_day(475)) == (1, "15:55")
  expect (day_number(480), time_of_day(480)) == (2, "08:00")
  expect (day_number(season_end), time_of_day(season_end)) == (10, "16:00")
  expect (day_number(season_end + 60), time_of_day(season_end + 60)) == (11, "09:00")
}

test "a span counts eight hours to the day" {
  expect [0, 45, 60, 135, 480, 1445].map(span) == ["0m", "45m", "1h", "2h 15m", "1d", "3d 5m"]
  expect [135, 675].map(rough_span) == ["2h 15m", "1d 3h"]
}
