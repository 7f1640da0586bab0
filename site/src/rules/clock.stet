// Time on the dock is counted in working minutes from the start of the season. Nights don't count.

pub const step_minutes = 5
pub const hour = 60
pub const day = 8 * hour
pub const season_days = 10
pub const season_end = season_days * day

const opening_hour = 8

pub fn start_of_day(number: Int) -> Int { (number - 1) * day }

// The season's last moment is the close of its last day, and not the start of another. A refund
// can fall due on a day after that.
pub fn day_number(minute: Int) -> Int {
  if minute == season_end { season_days } else { minute.floor_div(day) + 1 }
}

pub fn time_of_day(minute: Int) -> Text {
  worked = minute - start_of_day(day_number(minute))
  "{(opening_hour + worked / hour).zero_pad(2)}:{(worked % hour).zero_pad(2)}"
}

// Gives a length of working time, such as "1d 3h 15m".
pub fn span(minutes: Int) -> Text {
  parts = [(minutes / day, "d"), (minutes % day / hour, "h"), (minutes % hour, "m")]
  written = parts.filter(part => part.0 > 0).map(((count, unit)) => "{count}{unit}")
  if written.is_empty() { "0m" } else { written.join(" ") }
}

// Leaves the minutes off anything longer than a day, so that a countdown doesn't flicker.
pub fn rough_span(minutes: Int) -> Text {
  span(if minutes > day { minutes - minutes % hour } else { minutes })
}
