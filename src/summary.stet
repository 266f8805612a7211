// What the log says of one session.
import ./session { Session, is_covered }
import ./stretch { stretches_of }
import ./workout { Key, Second, Workout }
import ./zones { MaxBpm, ZoneSeconds }

// A span of time, and the workout that it belongs to.
pub data Span { key: Key, start: Second, end: Second }

pub fn Span.of(workout: Workout) -> Span {
  Span { key: workout.key, start: workout.start, end: workout.end }
}

pub data Summary {
  start: Second,
  end: Second,
  zone_seconds: ZoneSeconds,
  unmeasured_seconds: Int,  // These are part of zone 1's.
  workouts: List<Span>,
  heart_rate_from: List<Span>,
}

pub spec fn Summary.describes(self, session: Session) -> Bool {
  @start == session.start
    and @end == session.end
    and @workouts == session.workouts.map(workout => Span.of(workout))
    and @zone_seconds.sum() == session.end - session.start
    and (every seconds in @zone_seconds { seconds >= 0 })
    and @is_backed_by_readings(session)
    and @reports_what_is_unmeasured(session)
}

// No second is counted as measured unless the workout that's named for it has a reading within 60
// seconds of it.
spec fn Summary.is_backed_by_readings(self, session: Session) -> Bool {
  every span in @heart_rate_from {
    every second in span.start..span.end {
      any workout in session.workouts {
        workout.key == span.key
          and workout.start <= second < workout.end
          and any reading in workout.readings { second - 60 <= reading.at <= second + 60 }
      }
    }
  }
}

// A second is unmeasured, and so in zone 1, just when no workout has a heart rate for it.
spec fn Summary.reports_what_is_unmeasured(self, session: Session) -> Bool {
  @unmeasured_seconds == range_list(@start, @end).count(second => not is_measured(session, second))
    and @unmeasured_seconds <= @zone_seconds[0]
    and every second in @start..@end {
      is_measured(session, second) == any span in @heart_rate_from { span.start <= second < span.end }
    }
}

spec fn is_measured(session: Session, second: Int) -> Bool {
  any workout in session.workouts { workout.has_heart_rate_at(second) }
}

pub fn summarize(session: Session, max_bpm: MaxBpm) -> Summary {
  claim result.describes(session)

  // The zones add up to the number of seconds that at least one of the workouts covers.
  claim result.zone_seconds.sum()
    == range_list(session.start, session.end).count(second => is_covered(session.workouts, second))

  var zone_seconds: ZoneSeconds = [0; 5], unmeasured_seconds = 0, heart_rate_from = List<Span>()
  stretches = stretches_of(session)
  for done, stretch in stretches {
    invariant zone_seconds.sum()
      == if done == 0 { 0 } else { stretches[done - 1].end - session.start }

    if stretch.source is some(source) {
      workout = session.workouts[source]
      zones.add_time(edit zone_seconds, workout, stretch.start, stretch.end, max_bpm)
      push_joined(edit heart_rate_from, Span {
        key: workout.key,
        start: stretch.start,
        end: stretch.end,
      })
    } else {
      zone_seconds[0] += stretch.end - stretch.start
      unmeasured_seconds += stretch.end - stretch.start
    }
  }

  Summary {
    start: session.start,
    end: session.end,
    zone_seconds,
    unmeasured_seconds,
    workouts: session.workouts.map(workout => Span.of(workout)),
    heart_rate_from,
  }
}

// Extends the last span instead, if the new one carries on from it.
fn push_joined(edit spans: List<Span>, take span: Span) {
  if spans.last() is some(last) and last.key == span.key and last.end == span.start {
    spans[spans.size - 1].end = span.end
  } else {
    spans.push(span)
  }
}
