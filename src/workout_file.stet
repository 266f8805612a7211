// What's saved of a workout. Its versions all go in one file, so that each replaces the last whole.
import bytes { Bytes }
import ./version { Version }
import ./workout { Workout }

pub data WorkoutFile { latest: Version }

pub WorkoutFile is Bytes {
  is_saved = true
  version = 2
  fn upgrade(take old: Workout) -> WorkoutFile { WorkoutFile { latest: :readable(old) } }
}

// Each run makes the log from the saved workouts, so they have to read back as they were.
claim every file: WorkoutFile { bytes.try_decode<WorkoutFile>(bytes.encode(file)) == file }
