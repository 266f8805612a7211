// The time in each zone by day, week or month.
import zone { Zone }
import ./calendar { Day, Days, Period, Unit }
import ./figures { Figures, Timeline }
import ./session { Session, are_in_sequence }
import ./zones { MaxBpm }

// `from` and `to` are both included.
pub data Request { unit: Unit, time_zone: Zone, from: Day? = none, to: Day? = none }

pub data Row { period: Period, figures: Figures }
pub data Report { unit: Unit, rows: List<Row>, total: Figures }

pub fn Report.of(take sessions: List<Session>, max_bpm: MaxBpm, request: Request) -> Report {
  proved require are_in_sequence(sessions)

  days = request.days(sessions)
    else return Report { unit: request.unit, rows: [], total: Figures {} }

  timeline = Timeline.of(sessions)
  var rows = List<Row>(), total = Figures {}
  for period in calendar.periods(days, request.unit, request.time_zone) {
    figures = timeline.between(period.start, period.end, max_bpm)
    total = total.plus(figures)
    rows.push(Row { period, figures })
  }

  Report { unit: request.unit, rows, total }
}

// Returns none if a default is needed, and there's no session to take it from.
fn Request.days(self, sessions: [Session]) -> Days? {
  Days {
    first: @from else calendar.day_of((try sessions.first()).start, @time_zone),
    last: @to else calendar.day_of((try sessions.last()).end - 1, @time_zone),
  }
}
