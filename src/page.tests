fn parse(text: Str) -> Page { json.decode<PageJson>(text).to_page(:watch, none) }

fn page_of(workout: Str) -> Text { `{"has_more": false, "workouts": [` + workout + "]\}" }

test "times are whole seconds in any zone, and a lost contact is no reading" {
  workout = `
    {"id": "7", "sport": "run", "start": "1970-01-01T01:00:10.9+01:00", "end": "1970-01-01T00:01:00Z",
     "heart_rate": [
       {"time": "1970-01-01T00:00:10.95Z", "bpm": 120},
       {"time": "1970-01-01T00:00:11Z", "bpm": 0},
       {"time": "1970-01-01T00:00:12Z", "bpm": null}
     ]}
    `
  expect parse(page_of(workout)).workouts
    == [Workout(Key { tracker: :watch, id: "7" }, 10, 60, [Reading { at: 10, bpm: 120 }])]
}

test "a workout needs no heart rates" {
  rates = each("", `, "heart_rate": null`, `, "heart_rate": []`)
  workout =
    `{"id": "7", "start": "2027-01-01T09:00:00Z", "end": "2027-01-01T10:00:00Z"` + rates + "\}"
  expect parse(page_of(workout)).workouts[0].readings.is_empty()
}

test "only the last page may have no cursor" {
  cursor = each("", `, "next_cursor": null`, `, "next_cursor": ""`)
  expect parse(`{"workouts": [], "has_more": false` + cursor + "\}").next_cursor is none
  expect parse(`{"workouts": [], "has_more": true` + cursor + "\}") fails json.Error { .. }
}

test "a page that may hide a workout is refused" {
  text = each(
    `{"has_more": false, "next_cursor": "9"}`,
    page_of(`{"id": "", "start": "2027-01-01T09:00:00Z", "end": "2027-01-01T10:00:00Z"}`),
    page_of(`{"id": "7", "start": "yesterday", "end": "2027-01-01T10:00:00Z"}`),
    page_of(`{"id": "7", "start": "2027-01-01T09:00:00Z"}`),
  )
  expect parse(text) fails json.Error { .. }
}

// Returns the heart rates that are kept of a workout with this one reading.
fn heart_rates(bpm: Str) -> List<Int> {
  workout = `{"id": "7", "start": "2027-01-01T09:00:00Z", "end": "2027-01-01T10:00:00Z",`
    + ` "heart_rate": [{"time": "2027-01-01T09:00:00Z", "bpm": `
    + bpm
    + "\}]\}"
  parse(page_of(workout)).workouts[0].readings.map(reading => Int(reading.bpm))
}

type Whole = Int where 0 <= it <= 300
type Digit = Int where 0 <= it <= 9

test "any number is a heart rate, once it's rounded down, or else is ignored" (
  is_negative: Bool,
  whole: Whole,
  fraction: List<Digit>,
) {
  sign = if is_negative { "-" } else { "" }
  digits = fraction.map(digit => "{digit}").join("")
  var spellings = [
    "{whole}",
    "{whole}.{digits}0",
    "{whole}.{"9".repeat(30)}",
    "0.{whole.zero_pad(3)}{digits}E+3",
  ]
  for number in spellings {
    expect heart_rates(sign + number) == if is_negative or whole < 1 { [] } else { [whole] }
  }
}
