import tzdata

fn named(name: Str) -> Zone { tzdata.load(name) else panic("there's no such zone") }
fn on(date: Str) -> Day { Date.parse(date)?.day_number() else panic("it isn't a date") }
fn at(text: Str) -> Second { time.parse(text)?.seconds() else panic("it isn't a time") }

// Returns each period's name and its length in minutes.
fn outline(unit: Unit, first: Str, last: Str, time_zone: Str = "UTC") -> List<Text> {
  periods(Days { first: on(first), last: on(last) }, unit, named(time_zone))
    .map(period => "{unit.label(period.day)} {(period.end - period.start) / 60}")
}

test "a week is named by its Monday, and has only its days that are in the range" {
  expect outline(:week, "2027-01-03", "2027-01-11")
    == ["2026-12-28 1440", "2027-01-04 10080", "2027-01-11 1440"]
  expect outline(:week, "1969-12-28", "1969-12-29") == ["1969-12-22 1440", "1969-12-29 1440"]
}

test "a month has only its days that are in the range" {
  expect outline(:month, "2028-01-31", "2028-03-02")
    == ["2028-01 1440", "2028-02 41760", "2028-03 2880"]
}

test "a range that ends before it begins has no periods, even within one week" {
  expect outline(each(Unit.all), "2027-01-06", "2027-01-05").is_empty()
}

test "a day is as long as the clocks make it" {
  expect outline(:day, "2026-10-25", "2026-10-25", "Europe/London") == ["2026-10-25 1500"]

  // Havana's clocks skip midnight in March, and show it twice in November.
  expect outline(:day, "2025-03-08", "2025-03-09", "America/Havana")
    == ["2025-03-08 1440", "2025-03-09 1380"]
  expect outline(:day, "2025-11-01", "2025-11-02", "America/Havana")
    == ["2025-11-01 1440", "2025-11-02 1500"]
}

test "a date that the clocks skip has no seconds" {
  expect outline(:day, "2011-12-29", "2011-12-31", "Pacific/Apia")
    == ["2011-12-29 1440", "2011-12-30 0", "2011-12-31 1440"]
  expect day_of(at("2011-12-30T10:00:00Z"), named("Pacific/Apia")) == on("2011-12-31")
}

test "a day goes on when the clocks go back over its midnight" {
  // At 00:01 on the 7th, they went back to 23:01 on the 6th.
  st_johns = named("America/St_Johns")
  expect day_of(at("2010-11-07T02:29:59Z"), st_johns) == on("2010-11-06")
  expect day_of(at("2010-11-07T02:30:00Z"), st_johns) == on("2010-11-07")
  expect day_of(at("2010-11-07T03:00:00Z"), st_johns) == on("2010-11-07")
}

test "the first and last seconds that a workout can have are on a day in any zone" {
  first = day_of(at("0000-01-01T00:00:00Z"), named("America/New_York"))
  expect Unit.all.map(unit => unit.label(first)) == ["-0001-12-31", "-0001-12-27", "-0001-12"]

  last = day_of(at("9999-12-31T23:59:59Z"), named("Australia/Sydney"))
  expect Unit.all.map(unit => unit.label(last)) == ["10000-01-01", "9999-12-27", "10000-01"]
  expect start_of(last, named("Australia/Sydney")) == at("9999-12-31T13:00:00Z")
  expect outline(:month, "9999-12-01", "9999-12-31") == ["9999-12 44640"]
}

type Length = Int where 0 <= it <= 100
type FirstDay = Int where -719_162 <= it <= 2_932_796

test "each day is in the period that the library's calendar names" (
  unit: Unit,
  first: FirstDay,
  length: Length,
) {
  found = periods(Days { first, last: first + length }, unit, Zone.new_utc())
  expect Set.of(found.map(period => unit.label(period.day))).size == found.size
  for day in first..=first + length {
    date = Date.from_day_number(day)
    noon = date.start_of_day().seconds() + 43_200
    name = match unit {
      :day => "{date}"
      :week => "{date.monday()}"
      :month => "{date.year_month()}"
    }

    expect found
        .filter(period => period.start <= noon < period.end)
        .map(period => unit.label(period.day))
      == [name]
  }
}
