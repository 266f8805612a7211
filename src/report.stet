// The time in each zone by day, week or month.
import time { DayNumber }
import zone { Zone }
import ./calendar { Days, Period, Unit, day_of, start_of }
import ./figures { Figures, Timeline }
import ./logbook { Logbook }
import ./session { Session }
import ./summary { Summary, seconds_in_zone, unmeasured_between }
import ./zones { MaxBpm }

part proofs/report

// `from` and `to` are both included.
pub data Request { unit: Unit, time_zone: Zone, from: DayNumber? = none, to: DayNumber? = none }

pub data Row { period: Period, figures: Figures }
pub data Report { unit: Unit, rows: List<Row>, total: Figures }

pub fn Report.of(take logbook: Logbook, request: Request) -> Report {
  // Each row has just the time that's in its period, in the zones that whole sessions give it.
  claim every row in result.rows {
    row.figures.describe(
      (old logbook).sessions(),
      row.period.start,
      row.period.end,
      old logbook.max_bpm,
    )
  }

  // Every second of every session is in exactly one row if it's in the range, and else in none.
  claim every session in (old logbook).sessions() {
    every second in session.start..session.end {
      result.rows.count(row => row.period.start <= second < row.period.end)
        == if (request.from is some(first) and second < start_of(first, request.time_zone))
            or (request.to is some(last) and start_of(last + 1, request.time_zone) <= second) {
              0
            } else {
              1
            }
    }
  }

  claim is_total_of(result.total, result.rows)

  // Over all dates, the total has all of every session, whatever the unit and the time zone.
  claim if request.from is none and request.to is none {
    result.total.cover((old logbook).sessions(), old logbook.max_bpm)
  }

  max_bpm = logbook.max_bpm
  sessions = logbook.into_sessions()
  days = request.days(sessions)
    else return Report { unit: request.unit, rows: [], total: Figures {} }

  spec all = sessions
  spec start = start_of(days.first, request.time_zone)
  spec end = start_of(days.last + 1, request.time_zone)
  timeline = Timeline.of(sessions)
  periods = calendar.periods(days, request.unit, request.time_zone)
  var rows = List<Row>(), total = Figures {}

  // The total starts as the figures of no time, and grows by one period at a time.
  proof figures.no_time_has_no_figures(total, all, start, max_bpm)
  for done, period in periods {
    spec reached = if done == 0 { start } else { periods[done - 1].end }

    invariant start <= reached and total.describe(all, start, reached, max_bpm)

    // What's claimed of the report holds of the rows so far.
    invariant is_total_of(total, rows)
    invariant every row in rows {
      row.figures.describe(all, row.period.start, row.period.end, max_bpm)
    }

    invariant every second: Int {
      rows.count(row => row.period.start <= second < row.period.end)
        == if start <= second < reached { 1 } else { 0 }
    }

    part = timeline.between(period.start, period.end, max_bpm)
    spec before = total
    total = total.plus(part)
    proof figures.parts_add_up(total, before, part, all, start, period.start, period.end, max_bpm)
    rows.push(Row { period, figures: part })
  }

  prove if request.from is none and request.to is none { total.cover(all, max_bpm) } by {
    prove every session in all { start <= session.start and session.end <= end }
    if not all.is_empty() { figures.whole_range_covers(total, all, start, end, max_bpm) }
  }

  Report { unit: request.unit, rows, total }
}

spec fn is_total_of(total: Figures, rows: [Row]) -> Bool {
  total.sessions == rows.sum(row => row.figures.sessions)
    and total.seconds == rows.sum(row => row.figures.seconds)
    and total.unmeasured_seconds == rows.sum(row => row.figures.unmeasured_seconds)
    and every zone in 0..5 {
      total.zone_seconds[zone] == rows.sum(row => row.figures.zone_seconds[zone])
    }
}

// Returns none if a default is needed, and there's no session to take it from.
fn Request.days(self, sessions: [Session]) -> Days? {
  Days {
    first: @from else day_of((try sessions.first()).start, @time_zone),
    last: @to else day_of((try sessions.last()).end - 1, @time_zone),
  }
}
