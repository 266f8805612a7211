// Workouts for the other modules' tests.
import codec
import ./workout { Key, Reading, Tracker, Workout }

// A workout with a reading of `bpm` every `step` seconds.
pub fn steady(
  tracker: Tracker,
  id: Str,
  start: Int,
  end: Int,
  step: Int = 1,
  bpm: Int = 100,
) -> Workout {
  var readings = List<Reading>()
  for at in start..end by step { readings.push(Reading { at, bpm }) }
  Workout(Key { tracker, id }, start, end, readings)
}

// The same workout, with no readings from `start` up to `end`.
pub fn with_gap(workout: Workout, start: Int, end: Int) -> Workout {
  Workout {
    ..workout,
    readings: workout.readings.filter(reading => not (start <= reading.at < end)),
  }
}

// The first release saved this for the watch's "c", from 09:00:00 to 09:01:00 on 2027-01-05, whose
// only reading is 65535 at 09:00:00.
pub const first_format_name =
  "2e7d2c03a9507ae265ecf5b5356885a53393a2029d241394997265a1a25aefc6.workout"

pub fn first_format_file() -> List<u8> {
  hex = "84241ff4613b9f79a01b4cb13c6b1b10b13c6ba102ad42246b1b10b13c6b19ffff82d85dcd7b4163c09fed"
  codec.from_hex(hex) else panic("it isn't hex")
}
