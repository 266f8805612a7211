// The proof that no effort is invented, and lemmas about adding up a session's time.
part of summary

// Nobody is credited with effort that no tracker saw: a second is above zone 1 only if a reading
// within a minute of it is in that zone.
pub proof fn effort_is_never_invented(session: Session, second: Int, max_bpm: MaxBpm) {
  claim zone_of_second(session, second, max_bpm) == 0 or any workout in session.workouts {
    any reading in workout.readings {
      second - 60 <= reading.at <= second + 60
        and zone_of(reading.bpm, max_bpm) == zone_of_second(session, second, max_bpm)
    }
  }
}

// A stretch adds its source's time in each zone to the time before it.
proof fn zones_of_stretch(session: Session, stretch: Stretch, max_bpm: MaxBpm) {
  require session.start <= stretch.start < stretch.end and has_right_source(session, stretch)
  require if stretch.source is some(source) { source < session.workouts.size }
  claim every zone in 0..5 {
    seconds_in_zone(session, session.start, stretch.end, max_bpm, zone)
      == seconds_in_zone(session, session.start, stretch.start, max_bpm, zone)
        + if stretch.source is some(source) {
          time_in_zone(session.workouts[source], stretch.start, stretch.end, max_bpm, zone)
        } else if zone == 0 {
          stretch.end - stretch.start
        } else {
          0
        }
  }

  range_list_join(session.start, stretch.start, stretch.end)
  if stretch.source is some(source) {
    prove every second in stretch.start..stretch.end {
      zone_of_second(session, second, max_bpm) == zone_at(session.workouts[source], second, max_bpm)
    }
  } else {
    prove every second in stretch.start..stretch.end {
      zone_of_second(session, second, max_bpm) == 0
    }
  }
}
