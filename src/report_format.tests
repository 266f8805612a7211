import ./calendar { Period }
import ./report { Row }

fn table_of(report: Report) -> List<Text> {
  var lines = List<Text>()
  write_table(report, line => lines.push(line))
  lines
}

fn csv_of(report: Report) -> List<Text> {
  var lines = List<Text>()
  write_csv(report, line => lines.push(line))
  lines
}

fn busy_month() -> Report {
  figures = Figures {
    sessions: 12,
    seconds: 600_070,
    zone_seconds: [5, 600_000, 61, 4, 0],
    unmeasured_seconds: 3,
  }

  row = Row { period: Period { day: 0, start: 0, end: 31 * 86_400 }, figures }
  Report { unit: :month, rows: [row], total: figures }
}

test "each column is as wide as its widest entry" {
  expect table_of(busy_month()) == [
    "month    sessions   minutes  zone_1    zone_2  zone_3  zone_4  zone_5  unmeasured",
    "1970-01        12  10001:10    0:05  10000:00    1:01    0:04    0:00        0:03",
    "total          12  10001:10    0:05  10000:00    1:01    0:04    0:00        0:03",
  ]
}

test "CSV has whole seconds, and no total" {
  expect csv_of(busy_month()) == [
    "month,sessions,seconds,zone_1,zone_2,zone_3,zone_4,zone_5,unmeasured",
    "1970-01,12,600070,5,600000,61,4,0,3",
  ]
}

test "a report with no rows still has its headings, and a table its total" {
  empty = Report { unit: :day, rows: [], total: Figures {} }
  expect table_of(empty) == [
    "day    sessions  minutes  zone_1  zone_2  zone_3  zone_4  zone_5  unmeasured",
    "total         0     0:00    0:00    0:00    0:00    0:00    0:00        0:00",
  ]
  expect csv_of(empty) == ["day,sessions,seconds,zone_1,zone_2,zone_3,zone_4,zone_5,unmeasured"]
}
