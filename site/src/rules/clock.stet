// Time on the dock is counted in working minutes from the start of the season. Nights don't count.

pub const step_minutes = 5
pub const hour = 60
pub const day = 8 * hour
pub const season_days = 10
pub const season_end = season_days * day

const opening_hour = 8

pub fn start_of_day(number: Int) -> Int { (number - 1) * day }

// The season's last moment is the close of its last day, and not the start of another.
pub fn day_number(minute: Int) -> Int { min(minute.floor_div(day) + 1, season_days) }

pub fn time_of_day(minute: Int) -> Text {
  worked = minute - start_of_day(day_number(minute))
  "{(opening_hour + worked / hour).zero_pad(2)}:{(worked % hour).zero_pad(2)}"
}

// Gives a length of working time in its two largest units, such as "1d 3h" or "2h 15m".
pub fn span(minutes: Int) -> Text {
  (days, hours, rest) = (minutes / day, minutes % day / hour, minutes % hour)
  if days > 0 {
    return if hours > 0 { "{days}d {hours}h" } else { "{days}d" }
  }

  if hours > 0 {
    return if rest > 0 { "{hours}h {rest}m" } else { "{hours}h" }
  }

  "{rest}m"
}
