// How numbers are written on the page.
import ../rules/clock

pub fn dollars(amount: Int) -> Text {
  "{if amount < 0 { "−" } else { "" }}${amount.abs().with_commas()}"
}

pub fn signed_dollars(amount: Int) -> Text {
  if amount > 0 { "+{dollars(amount)}" } else { dollars(amount) }
}

pub fn moment(minute: Int) -> Text {
  "Day {clock.day_number(minute)}, {clock.time_of_day(minute)}"
}

// Joins them as a sentence would, such as "a, b and c".
pub fn listed(items: [Text]) -> Text {
  if items.size < 2 { return items.join("") }
  "{items[..items.size - 1].join(", ")} and {items[items.size - 1]}"
}

expect listed(["a"]) == "a" and listed(["a", "b", "c"]) == "a, b and c"
expect [-1250, 0, 1250].map(signed_dollars) == ["−$1,250", "$0", "+$1,250"]
