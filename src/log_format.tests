import ./logbook { Logbook }
import ./samples { steady }
import ./workout { Key }

test "the log has each session's zones, workouts and sources" {
  var logbook = Logbook(200)
  logbook.put(:readable(steady(:watch, "w", 0, 100, step: 5, bpm: 130)))
  logbook.put(:readable(steady(:strap, "s", 20, 150, bpm: 165)))
  logbook.put(:readable(steady(:watch, "tap", 200, 200)))
  logbook.put(:unreadable(Key { tracker: :strap, id: "x" }, "end is null"))

  expected = `
    {
      "max_heart_rate": 200,
      "sessions": [{
        "start": "1970-01-01T00:00:00Z",
        "end": "1970-01-01T00:02:30Z",
        "minutes": "2:30",
        "zone_minutes": ["0:00", "0:20", "0:00", "2:10", "0:00"],
        "zone_seconds": [0, 20, 0, 130, 0],
        "unmeasured_minutes": "0:00",
        "workouts": [
          {"service": "watch", "id": "w", "start": "1970-01-01T00:00:00Z", "end": "1970-01-01T00:01:40Z"},
          {"service": "strap", "id": "s", "start": "1970-01-01T00:00:20Z", "end": "1970-01-01T00:02:30Z"}
        ],
        "heart_rate_from": [
          {"service": "watch", "id": "w", "start": "1970-01-01T00:00:00Z", "end": "1970-01-01T00:00:20Z"},
          {"service": "strap", "id": "s", "start": "1970-01-01T00:00:20Z", "end": "1970-01-01T00:02:30Z"}
        ]
      }],
      "workouts_without_length": [
        {"service": "watch", "id": "tap", "start": "1970-01-01T00:03:20Z", "end": "1970-01-01T00:03:20Z"}
      ],
      "workouts_set_aside": [{"service": "strap", "id": "x", "reason": "unreadable"}]
    }
    `
  expect encode(logbook.log()).words().list().join("") == expected.words().list().join("")
}

// ## Reading the JSON back

// Times of up to about 30 years.
type Length = Int where 0 <= it <= 1_000_000_000
data Draft { tracker: Tracker, id: Text, start: Length, end: Length }

fn Draft.span(self) -> Span {
  Span { key: Key { tracker: @tracker, id: @id }, start: @start, end: @end }
}

fn SpanJson.span(self) -> Span {
  Span {
    key: Key { tracker: @service, id: @id },
    start: @start.moment().seconds(),
    end: @end.moment().seconds(),
  }
}

fn seconds_in(text: Str) -> Int? {
  (whole, rest) = text.cut(':')
  seconds = try (try rest).to_int()
  if seconds >= 60 { return none }
  (try whole.to_int()) * 60 + seconds
}

test "the JSON says exactly what the summary does" (
  start: Length,
  zones: [Length; 5],
  unmeasured: Length,
  workouts: List<Draft>,
  sources: List<Draft>,
) {
  summary = Summary {
    start,
    end: start + zones.sum(),
    zone_seconds: [zones[0], zones[1], zones[2], zones[3], zones[4]],
    unmeasured_seconds: unmeasured,
    workouts: workouts.map(draft => draft.span()),
    heart_rate_from: sources.map(draft => draft.span()),
  }

  log = Log { max_bpm: 200, sessions: [summary, summary], without_length: [], set_aside: [] }
  sessions = json.decode<LogJson>(encode(log)).sessions
  expect sessions.size == 2
  for written in sessions {
    expect written.start.moment().seconds() == start
      and written.end.moment().seconds() == summary.end
    expect seconds_in(written.minutes) == zones.sum()
      and seconds_in(written.unmeasured_minutes) == unmeasured
    expect written.zone_seconds == summary.zone_seconds
    expect written.zone_minutes.map(text => seconds_in(text))
      == zones.map(seconds => some(Int(seconds)))
    expect written.workouts.map(span => span.span()) == summary.workouts
    expect written.heart_rate_from.map(span => span.span()) == summary.heart_rate_from
  }
}
