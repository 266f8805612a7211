// A lemma about the time for which one reading holds.
part of zones

// From `since` to `until`, the same `passed` readings have come, so all of that time is in one
// zone.
proof fn reading_holds(
  workout: Workout,
  passed: Int,
  start: Int,
  since: Int,
  until: Int,
  max_bpm: MaxBpm,
) {
  require start <= since <= until
    and 0 <= passed <= workout.readings.size
    and workout.readings.size > 0
  require passed == 0 or workout.readings[passed - 1].at <= since
  require passed == workout.readings.size or until <= workout.readings[passed].at
  claim every zone in 0..5 {
    time_in_zone(workout, start, until, max_bpm, zone)
      == time_in_zone(workout, start, since, max_bpm, zone)
        + if zone == zone_of(workout.readings[max(passed - 1, 0)].bpm, max_bpm) {
          until - since
        } else {
          0
        }
  }

  prove every second in since..until {
    zone_at(workout, second, max_bpm) == zone_of(workout.readings[max(passed - 1, 0)].bpm, max_bpm)
  }

  range_list_join(start, since, until)
}
