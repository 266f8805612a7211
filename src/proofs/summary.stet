// The proof that no effort is invented, and lemmas about adding up a session's time.
part of summary

// Nobody is credited with effort that no tracker saw: a second is above zone 1 only if a reading
// within a minute of it is in that zone.
pub proof fn effort_is_never_invented(session: Session, second: Int, max_bpm: MaxBpm) {
  claim zone_of_second(session, second, max_bpm) == 0 or any workout in session.workouts {
    any reading in workout.readings {
      second - 60 <= reading.at <= second + 60
        and zone_of(reading.bpm, max_bpm) == zone_of_second(session, second, max_bpm)
    }
  }
}

pub proof fn time_joins(session: Session, start: Int, middle: Int, end: Int, max_bpm: MaxBpm) {
  require start <= middle <= end
  claim unmeasured_between(session, start, end)
    == unmeasured_between(session, start, middle) + unmeasured_between(session, middle, end)
  claim every zone in 0..5 {
    seconds_in_zone(session, start, end, max_bpm, zone)
      == seconds_in_zone(session, start, middle, max_bpm, zone)
        + seconds_in_zone(session, middle, end, max_bpm, zone)
  }
}

// Any part of a stretch goes by the whole stretch's source.
pub proof fn part_of_stretch(
  session: Session,
  stretch: Stretch,
  from: Int,
  since: Int,
  until: Int,
  max_bpm: MaxBpm,
) {
  require is_sound(session, stretch)
    and from <= since
    and stretch.start <= since < until <= stretch.end
  claim unmeasured_between(session, from, until)
    == unmeasured_between(session, from, since)
      + if stretch.source is none { until - since } else { 0 }
  claim every zone in 0..5 {
    seconds_in_zone(session, from, until, max_bpm, zone)
      == seconds_in_zone(session, from, since, max_bpm, zone)
        + if stretch.source is some(source) {
          time_in_zone(session.workouts[source], since, until, max_bpm, zone)
        } else if zone == 0 {
          until - since
        } else {
          0
        }
  }

  time_joins(session, from, since, until, max_bpm)
  prove every second in since..until {
    is_measured(session, second) == (stretch.source is not none)
  }

  if stretch.source is some(source) {
    prove every second in since..until {
      zone_of_second(session, second, max_bpm) == zone_at(session.workouts[source], second, max_bpm)
    }
  } else {
    prove every second in since..until { zone_of_second(session, second, max_bpm) == 0 }
  }
}
