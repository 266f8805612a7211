// A length of time as the log, reports and dry runs show it.

// Decimal minutes would have to be rounded, and the zones then wouldn't add up exactly.
pub fn minutes(seconds: Int) -> Text { "{seconds / 60}:{(seconds % 60).zero_pad(2)}" }

test "minutes keep their seconds" {
  expect [0, 59, 60, 3725].map(seconds => minutes(seconds)) == ["0:00", "0:59", "1:00", "62:05"]
}
