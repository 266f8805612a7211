import tzdata
import ./samples { steady }
import ./workout { Tracker }

const day = 86_400

// Day 4 was a Monday.
fn outline(
  spans: [(Int, Int)],
  unit: Unit,
  from: DayNumber? = none,
  to: DayNumber? = none,
) -> List<Text> {
  var logbook = Logbook(200)
  for (start, end) in spans {
    logbook.put(:readable(steady(:watch, "{start}", start, end, step: day)))
  }

  Report.of(logbook, Request { unit, time_zone: Zone.new_utc(), from, to }).rows
    .map(row => "{unit.label(row.period.day)}: {row.figures.sessions}, {row.figures.seconds}")
}

test "the range defaults to the days of the first and last seconds, and rest days have rows" {
  expect outline([(day - 1, day), (3 * day - 60, 3 * day)], :day)
    == ["1970-01-01: 1, 1", "1970-01-02: 0, 0", "1970-01-03: 1, 60"]
}

test "a row counts only the time and the starts that are within the range" {
  spans = [(4 * day, 5 * day + 60), (7 * day - 5, 8 * day), (9 * day, 10 * day)]
  expect outline(spans, :week, from: 5, to: 6) == ["1970-01-05: 1, 65"]
}

test "there are no rows if the defaults leave no range" {
  unit = each(Unit.all)
  expect outline([], unit).is_empty()
  expect outline([], unit, from: 5).is_empty() and outline([], unit, to: 5).is_empty()
  expect outline([(5 * day, 6 * day)], unit, from: 6).is_empty()
  expect outline([(5 * day, 6 * day)], unit, to: 4).is_empty()
  expect outline([], unit, from: 5, to: 5).size == 1
}

// The clocks change in odd ways soon after these times, or the calendar begins or ends.
table Scene     | time_zone: Str     | from: Str {
  spring        | "America/New_York" | "2026-03-07T00:00:00Z"
  autumn        | "Europe/London"    | "2026-10-24T00:00:00Z"
  over_midnight | "America/St_Johns" | "2010-11-06T00:00:00Z"
  skipped_day   | "Pacific/Apia"     | "2011-12-29T00:00:00Z"
  repeated_day  | "America/Juneau"   | "1867-10-17T00:00:00Z"
  year_0        | "America/New_York" | "0000-01-01T00:00:00Z"
  year_9999     | "Asia/Tokyo"       | "9999-12-28T23:59:59Z"
}

type HalfHour = Int where 0 <= it <= 144
type Pulse = Int where 100 <= it <= 200
type Step = Int where 40 <= it <= 400
data Draft { tracker: Tracker, start: HalfHour, end: HalfHour, step: Step, bpm: Pulse }
type Drafts = List<Draft> where it.size <= 6

test "over all dates, the totals are the log's, by any period and in any time zone" (
  scene: Scene,
  unit: Unit,
  drafts: Drafts,
) {
  origin = (try time.parse(scene.from)).seconds()
  var logbook = Logbook(200)
  for id, draft in drafts {
    (start, end) = (origin + draft.start * 1800, origin + draft.end * 1800)
    logbook.put(:readable(steady(draft.tracker, "{id}", start, end, draft.step, draft.bpm)))
  }

  logged = logbook.log().sessions
  request = Request { unit, time_zone: try tzdata.load(scene.time_zone) }
  total = Report.of(logbook, request).total
  expect total.sessions == logged.size
  expect total.seconds == logged.sum(session => session.end - session.start)
  expect total.unmeasured_seconds == logged.sum(session => session.unmeasured_seconds)
  for zone in 0..5 {
    expect total.zone_seconds[zone] == logged.sum(session => session.zone_seconds[zone])
  }
}
