// What the log says of one session.
import ./interval { Interval, are_in_sequence }
import ./session { Session, is_covered }
import ./stretch { Stretch, is_sound, source_at, stretches_of }
import ./workout { Key, Second, Workout }
import ./zones { MaxBpm, ZoneSeconds, time_in_zone, zone_at, zone_of }

part proofs/summary

// A span of time, and the workout that it belongs to.
pub data Span { key: Key, start: Second, end: Second }

pub Span is Interval {
  spec fn bounds(self) -> (Int, Int) { (@start, @end) }
}

pub fn Span.of(workout: Workout) -> Span {
  Span { key: workout.key, start: workout.start, end: workout.end }
}

pub data Summary {
  start: Second,
  end: Second,
  zone_seconds: ZoneSeconds,
  unmeasured_seconds: Int,  // These are part of zone 1's.
  workouts: List<Span>,
  heart_rate_from: List<Span>,
}

pub spec fn Summary.describes(self, session: Session, max_bpm: MaxBpm) -> Bool {
  @start == session.start
    and @end == session.end
    and @workouts == session.workouts.map(workout => Span.of(workout))
    and @zone_seconds.sum() == session.end - session.start
    and (every seconds in @zone_seconds { seconds >= 0 })
    and (every span in @heart_rate_from {
      span.start < span.end and is_backed_by_readings(span, session)
    })
    and @reports_what_is_unmeasured(session)
    and are_in_sequence(@heart_rate_from)
    and (every span in @heart_rate_from { names_its_source(span, session) })
    and every zone in 0..5 {
      @zone_seconds[zone] == seconds_in_zone(session, @start, @end, max_bpm, zone)
    }
}

spec fn names_its_source(span: Span, session: Session) -> Bool {
  every second in span.start..span.end { source_at(session, second)?.key == span.key }
}

// A second is in the zone of its source's reading that holds then, or in zone 1 if it has no
// source.
pub spec fn zone_of_second(session: Session, second: Int, max_bpm: MaxBpm) -> Int {
  source = source_at(session, second) else return 0
  zone_at(source, second, max_bpm)
}

pub spec fn seconds_in_zone(
  session: Session,
  start: Int,
  end: Int,
  max_bpm: MaxBpm,
  zone: Int,
) -> Int {
  range_list(start, end).count(second => zone_of_second(session, second, max_bpm) == zone)
}

// No second is counted as measured unless the workout that's named for it has a reading within 60
// seconds of it.
spec fn is_backed_by_readings(span: Span, session: Session) -> Bool {
  every second in span.start..span.end { has_reading_near(session, span.key, second) }
}

spec fn has_reading_near(session: Session, key: Key, second: Int) -> Bool {
  any workout in session.workouts {
    workout.key == key
      and workout.start <= second < workout.end
      and any reading in workout.readings { second - 60 <= reading.at <= second + 60 }
  }
}

// A second is unmeasured, and so in zone 1, just when no workout has a heart rate for it.
spec fn Summary.reports_what_is_unmeasured(self, session: Session) -> Bool {
  @unmeasured_seconds == unmeasured_between(session, @start, @end)
    and @unmeasured_seconds <= @zone_seconds[0]
    and every second in @start..@end {
      has_source(@heart_rate_from, second) == is_measured(session, second)
    }
}

pub spec fn is_measured(session: Session, second: Int) -> Bool {
  any workout in session.workouts { workout.has_heart_rate_at(second) }
}

pub spec fn unmeasured_between(session: Session, start: Int, end: Int) -> Int {
  range_list(start, end).count(second => not is_measured(session, second))
}

spec fn has_source(spans: [Span], second: Int) -> Bool {
  any span in spans { span.start <= second < span.end }
}

pub fn summarize(session: Session, max_bpm: MaxBpm) -> Summary {
  claim result.describes(session, max_bpm)

  // A workout is saved before it's summarized, so one that stopped a run would stop every later
  // one.
  claim never panics
  claim terminates

  // The zones add up to the number of seconds that at least one of the workouts covers.
  claim result.zone_seconds.sum()
    == range_list(session.start, session.end).count(second => is_covered(session.workouts, second))

  var zone_seconds: ZoneSeconds = [0; 5], unmeasured_seconds = 0, heart_rate_from = List<Span>()
  stretches = stretches_of(session)
  for done, stretch in stretches {
    spec reached = if done == 0 { session.start } else { stretches[done - 1].end }

    invariant session.start <= reached
    invariant zone_seconds.sum() == reached - session.start
    invariant every seconds in zone_seconds { seconds >= 0 }
    invariant unmeasured_seconds == unmeasured_between(session, session.start, reached)
    invariant unmeasured_seconds <= zone_seconds[0]
    invariant every span in heart_rate_from {
      span.start < span.end and is_backed_by_readings(span, session)
    }

    invariant every second: Int {
      has_source(heart_rate_from, second)
        == (session.start <= second < reached and is_measured(session, second))
    }

    invariant are_in_sequence(heart_rate_from)
    invariant every span in heart_rate_from {
      span.end <= reached and names_its_source(span, session)
    }

    invariant every zone in 0..5 {
      zone_seconds[zone] == seconds_in_zone(session, session.start, reached, max_bpm, zone)
    }

    prove stretch.start == reached
    proof part_of_stretch(session, stretch, session.start, stretch.start, stretch.end, max_bpm)

    if stretch.source is some(source) {
      workout = session.workouts[source]
      prove every second in stretch.start..stretch.end {
        has_reading_near(session, workout.key, second)
      }

      zones.add_time(edit zone_seconds, workout, stretch.start, stretch.end, max_bpm)
      push_joined(edit heart_rate_from, Span {
        key: workout.key,
        start: stretch.start,
        end: stretch.end,
      })
    } else {
      zone_seconds[0] += stretch.end - stretch.start
      unmeasured_seconds += stretch.end - stretch.start
    }
  }

  Summary {
    start: session.start,
    end: session.end,
    zone_seconds,
    unmeasured_seconds,
    workouts: session.workouts.map(workout => Span.of(workout)),
    heart_rate_from,
  }
}

// Extends the last span instead, if the new one carries on from it.
fn push_joined(edit spans: List<Span>, take span: Span) {
  claim if old span.start < old span.end and every other in old spans { other.start < other.end } {
    every second: Int {
      has_source(spans, second)
        == (has_source(old spans, second) or old span.start <= second < old span.end)
    }
  }

  if spans.last() is some(last) and last.key == span.key and last.end == span.start {
    spans[spans.size - 1].end = span.end
  } else {
    spans.push(span)
  }
}
