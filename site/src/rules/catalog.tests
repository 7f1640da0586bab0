test "a markdown starts on the morning of its day, and is taken off the full price" {
  expect [0, 955, 960, 2395, 2400].map(at => Style.sandal.price_at(at)) == [120, 120, 84, 84, 48]
  expect Style.boot.price_at(clock.season_end) == 160
}

test "the next markdown is the first that hasn't started" {
  expect Style.sandal.next_markdown(955)?.day == 3
  expect Style.sandal.next_markdown(960)?.day == 6
  expect Style.sandal.next_markdown(2400) is none
}

test "no price ever rises" {
  for style in Style.all {
    for minute in 0..clock.season_end by clock.hour {
      expect 0 < style.price_at(minute + clock.hour) <= style.price_at(minute)
    }
  }
}
