// Workouts for the other modules' tests.
import ./workout { Key, Reading, Tracker, Workout }

// A workout with a reading of `bpm` every `step` seconds.
pub fn steady(
  tracker: Tracker,
  id: Str,
  start: Int,
  end: Int,
  step: Int = 1,
  bpm: Int = 100,
) -> Workout {
  var readings = List<Reading>()
  for at in start..end by step { readings.push(Reading { at, bpm }) }
  Workout(Key { tracker, id }, start, end, readings)
}
