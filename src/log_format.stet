// The log as JSON.
import json { Json }
import time { Timestamp }
import ./logbook { Log }
import ./summary { Span, Summary }
import ./time_format { minutes }
import ./version { Reason }
import ./workout { Key, Second, Tracker }
import ./zones { MaxBpm, ZoneSeconds }

data LogJson is Json {
  max_heart_rate: Int,
  sessions: List<SessionJson>,
  workouts_without_length: List<SpanJson>,
  workouts_set_aside: List<SetAsideJson>,
}

data SessionJson {
  start: Timestamp,
  end: Timestamp,
  minutes: Text,
  zone_minutes: List<Text>,
  zone_seconds: ZoneSeconds,
  unmeasured_minutes: Text,
  workouts: List<SpanJson>,
  heart_rate_from: List<SpanJson>,
}

data SpanJson { service: Tracker, id: Text, start: Timestamp, end: Timestamp }
data SetAsideJson { service: Tracker, id: Text, reason: Reason }

pub fn encode(log: Log) -> Text {
  written = json.encode(LogJson {
    max_heart_rate: log.max_bpm,
    sessions: log.sessions.map(session => session_json(session)),
    workouts_without_length: log.without_length.map(span => span_json(span)),
    workouts_set_aside: log.set_aside.map(entry => SetAsideJson {
      service: entry.key.tracker,
      id: entry.key.id,
      reason: entry.reason,
    }),
  })

  json.pretty(written) + "\n"
}

fn session_json(session: Summary) -> SessionJson {
  SessionJson {
    start: timestamp(session.start),
    end: timestamp(session.end),
    minutes: minutes(session.end - session.start),
    zone_minutes: session.zone_seconds.map(seconds => minutes(seconds)),
    zone_seconds: session.zone_seconds,
    unmeasured_minutes: minutes(session.unmeasured_seconds),
    workouts: session.workouts.map(span => span_json(span)),
    heart_rate_from: session.heart_rate_from.map(span => span_json(span)),
  }
}

fn span_json(span: Span) -> SpanJson {
  SpanJson {
    service: span.key.tracker,
    id: span.key.id,
    start: timestamp(span.start),
    end: timestamp(span.end),
  }
}

fn timestamp(second: Second) -> Timestamp { Timestamp.of(Moment.from_seconds(second)) }

// What a report reads of a log, which an earlier release may have written with fewer lists.
pub data Outline is Json {
  max_heart_rate: MaxBpm,
  sessions: List<SessionOutline> = [],
  workouts_without_length: List<NameJson> = [],
  workouts_set_aside: List<NameJson> = [],
}

data SessionOutline { workouts: List<NameJson> }
data NameJson { service: Tracker, id: Text }

pub fn Outline.keys(self) -> List<Key> {
  names =
    @sessions.flat_map(session => session.workouts) + @workouts_without_length + @workouts_set_aside
  names.map(name => Key { tracker: name.service, id: name.id })
}
