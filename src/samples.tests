// Workouts for the other modules' tests.
import ./workout { Key, Reading, Tracker, Workout }

// A workout with a reading of `bpm` every `step` seconds.
pub fn steady(
  tracker: Tracker,
  id: Str,
  start: Int,
  end: Int,
  step: Int = 1,
  bpm: Int = 100,
) -> Workout {
  var readings = List<Reading>()
  for at in start..end by step { readings.push(Reading { at, bpm }) }
  Workout(Key { tracker, id }, start, end, readings)
}

// The same workout, with no readings from `start` up to `end`.
pub fn with_gap(workout: Workout, start: Int, end: Int) -> Workout {
  Workout {
    ..workout,
    readings: workout.readings.filter(reading => not (start <= reading.at < end)),
  }
}
