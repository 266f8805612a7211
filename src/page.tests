fn parse(text: Str) -> Page { json.decode<PageJson>(text).to_page(:watch, none) }

fn only_workout(page: Str) -> Workout {
  [:readable(workout)] = parse(page).workouts else panic("the workout wasn't read")
  workout
}

fn page_of(workout: Str) -> Text { `{"has_more": false, "workouts": [` + workout + "]\}" }

test "times are whole seconds in any zone, and a lost contact is no reading" {
  workout = `
    {"id": "7", "sport": "run", "start": "1970-01-01T01:00:10.9+01:00", "end": "1970-01-01T00:01:00Z",
     "heart_rate": [
       {"time": "1970-01-01T00:00:10.95Z", "bpm": 120},
       {"time": "1970-01-01T00:00:11Z", "bpm": 0},
       {"time": "1970-01-01T00:00:12Z", "bpm": null}
     ]}
    `
  expect only_workout(page_of(workout))
    == Workout(Key { tracker: :watch, id: "7" }, 10, 60, [Reading { at: 10, bpm: 120 }])
}

test "a workout needs no heart rates" {
  rates = each("", `, "heart_rate": null`, `, "heart_rate": []`)
  workout =
    `{"id": "7", "start": "2027-01-01T09:00:00Z", "end": "2027-01-01T10:00:00Z"` + rates + "\}"
  expect only_workout(page_of(workout)).readings.is_empty()
}

test "only the last page may have no cursor" {
  cursor = each("", `, "next_cursor": null`, `, "next_cursor": ""`)
  expect parse(`{"workouts": [], "has_more": false` + cursor + "\}").next_cursor is none
  expect parse(`{"workouts": [], "has_more": true` + cursor + "\}") fails json.Error { .. }
}

test "a page that may hide a workout is refused" {
  text = each(
    `{"has_more": false, "next_cursor": "9"}`,
    `{"has_more": false, "workouts": {"id": "7"}}`,
    page_of(`{"id": "7", "start": yesterday}`),
  )
  expect parse(text) fails json.Error { .. }
}

test "a page with a workout that can't be named is refused" {
  times = `"start": "2027-01-01T09:00:00Z", "end": "2027-01-01T10:00:00Z"}`
  id = each("", `"id": "", `, `"id": null, `, `"id": 7, `, `"id": "7", "id": "8", `)
  expect parse(page_of("\{" + id + times)) fails json.Error { path: "workouts[0].id", .. }
  expect parse(page_of(each("null", `"7"`, `["7"]`))) fails json.Error { path: "workouts[0]", .. }
}

test "a workout that has an id is unreadable if anything else is wrong with it" {
  (rest, problem) = each(
    (`"start": "yesterday", "end": "2027-01-01T10:00:00Z"}`, "start must be a date and time"),
    (`"start": "2027-01-01T09:00:00Z"}`, "end is needed"),
    (`"end": "2027-01-01T09:00:00Z", "end": "2027-01-01T10:00:00Z"}`, "end appears twice"),
    (`"heart_rate": [{"bpm": 0}]}`, "heart_rate[0].time is needed"),
    (`"start": ` + "[".repeat(20_000) + "]".repeat(20_000) + "\}", "start must be a string"),
  )
  expect parse(page_of(`{"id": "7", ` + rest)).workouts is [:unreadable(key, told)]
    and key == Key { tracker: :watch, id: "7" }
    and told.starts_with(problem)
}

// Returns the heart rates that are kept of a workout with this one reading.
fn heart_rates(bpm: Str) -> List<Int> {
  workout = `{"id": "7", "start": "2027-01-01T09:00:00Z", "end": "2027-01-01T10:00:00Z",`
    + ` "heart_rate": [{"time": "2027-01-01T09:00:00Z", "bpm": `
    + bpm
    + "\}]\}"
  only_workout(page_of(workout)).readings.map(reading => Int(reading.bpm))
}

type Whole = Int where 0 <= it <= 999
type Digit = Int where 0 <= it <= 9

test "any number is a heart rate, once it's rounded down, or else is ignored" (
  is_negative: Bool,
  whole: Whole,
  fraction: List<Digit>,
) {
  sign = if is_negative { "-" } else { "" }
  digits = fraction.map(digit => "{digit}").join("")
  var spellings = [
    "{whole}",
    "{whole}.{digits}0",
    "{whole}.{"9".repeat(30)}",
    "0.{whole.zero_pad(3)}{digits}E+3",
  ]
  for number in spellings {
    expect heart_rates(sign + number)
      == if is_negative or whole < 1 or whole > 300 { [] } else { [whole] }
  }
}

test "a heart rate is held to its limits by its digits, however many there are" {
  expect heart_rates(
    each("0.99999999999999999999", "301", "301.0", "1e-400", "1e400", "-1e400", "9".repeat(30))
  ).is_empty()
  expect heart_rates("1.0") == [1] and heart_rates("300.99999999999999999999") == [300]
}

test "an ignored reading doesn't hide another in the same second" {
  next = `}, {"time": "2027-01-01T09:00:00Z", "bpm": 130`
  expect heart_rates(each("0", "null", "-1", "0.5", "301", "65535") + next) == [130]
}

// What a service may put in a list of readings.
type Entry = pulse(Bpm) | null | null_bpm | no_bpm | junk(Junk)

table Junk  | json: Str {
  number    | "150"
  word      | `"null"`
  falsehood | "false"
  list      | "[null]"
  empty     | "\{\}"
  null_time | `{"time": null, "bpm": null}`
}

fn Entry.json(self, second: Int) -> Text {
  time = "\"time\": \"{Moment.from_seconds(second)}\""
  match self {
    :pulse(bpm) => "\{{time}, \"bpm\": {bpm}\}"
    :null => "null"
    :null_bpm => "\{{time}, \"bpm\": null\}"
    :no_bpm => "\{{time}\}"
    :junk(junk) => junk.json
  }
}

test "a missing reading, however it's written, costs no other, and only junk costs the workout" (
  entries: List<Entry>,
) {
  var sent = List<Text>(), kept = List<Reading>()
  for at, entry in entries {
    sent.push(entry.json(at))
    if entry is :pulse(bpm) { kept.push(Reading { at, bpm }) }
  }

  page = page_of(
    `{"id": "7", "start": "1970-01-01T00:00:00Z", "end": "1970-01-02T00:00:00Z", "heart_rate": [`
      + sent.join(", ")
      + "]\}"
  )
  if entries.any(entry => entry is :junk(_)) {
    expect parse(page).workouts is [:unreadable(_, _)]
  } else {
    expect only_workout(page).readings == kept
  }
}

// ## Ids and cursors

// A piece of a JSON string, and the UTF-16 units that the service means by it.
table Piece        | json: Str      | units: [Int] {
  letters          | `ud83c`        | [0x75, 0x64, 0x38, 0x33, 0x63]
  backslash        | `\\`           | [0x5c]
  nul              | `\u0000`       | [0]
  first_half       | `\ud83c`       | [0xd83c]
  other_first_half | `\uD83D`       | [0xd83d]
  second_half      | `\udfc3`       | [0xdfc3]
  escaped_emoji    | `\ud83c\udfc3` | [0xd83c, 0xdfc3]
  emoji            | "\u{1f3c3}"    | [0xd83c, 0xdfc3]
  escaped_fffd     | `\ufffd`       | [0xfffd]
  fffd             | "\u{fffd}"     | [0xfffd]
}

fn units_of(text: Str) -> List<Int> {
  var units = List<Int>()
  for char in text.chars {
    beyond = Int(char) - 0x10000
    units += if beyond < 0 { [Int(char)] } else { [0xd800 + beyond / 1024, 0xdc00 + beyond % 1024] }
  }

  units
}

// Each first half is followed by a second, and nothing else is.
fn is_whole(units: [Int]) -> Bool {
  List.filled_by(units.size + 1, i => i).all(i => {
    (units.get(i - 1) is some(0xd800..=0xdbff)) == (units.get(i) is some(0xdc00..=0xdfff))
  })
}

test "an id or a cursor is read as just what was sent, or else its page is refused" (
  first: Piece,
  rest: List<Piece>,
  is_readable: Bool,
) {
  pieces = [first] + rest
  sent = "\"" + pieces.map(piece => piece.json).join("") + "\""
  units = pieces.flat_map(piece => copy piece.units)
  end = if is_readable { `"2027-01-01T10:00:00Z"` } else { "null" }
  with_id = page_of("\{\"start\": \"2027-01-01T09:00:00Z\", \"end\": {end}, \"id\": {sent}\}")
  with_cursor = "\{\"workouts\": [], \"has_more\": false, \"next_cursor\": {sent}\}"
  if is_whole(units) {
    expect units_of(parse(with_id).workouts[0].key().id) == units
    expect units_of(parse(with_cursor).next_cursor else "") == units
  } else {
    expect parse(with_id) fails json.Error { path: "workouts[0].id", .. }
    expect parse(with_cursor) fails json.Error { path: "next_cursor", .. }
  }

  // In a field that isn't used, it makes no difference.
  titled = with_id.replace(`"id":`, `"id": "7", "title":`)
  expect parse(titled) == parse(with_id.replace(sent, `"7"`))
}
