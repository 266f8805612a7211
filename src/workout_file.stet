// What's saved of a workout. Its versions all go in one file, so that each replaces the last whole.
import bytes { Bytes }
import ./version { Version }
import ./workout { Bpm, Key, Reading, Second, Workout }

pub data WorkoutFile { latest: Version }

pub WorkoutFile is Bytes {
  is_saved = true
  version = 2
  fn upgrade(take old: WorkoutV1) -> WorkoutFile {
    readings =
      old.readings.filter_map(reading => Reading { at: reading.at, bpm: try Bpm.of(reading.bpm) })
    WorkoutFile { latest: :readable(Workout(old.key, old.start, old.end, readings)) }
  }
}

// Each run makes the log from the saved workouts, so they have to read back as they were.
claim every file: WorkoutFile { bytes.try_decode<WorkoutFile>(bytes.encode(file)) == file }

// The first release saved only readable workouts, and had no upper limit on a heart rate.
data WorkoutV1 { start: Second, end: Second, key: Key, readings: List<ReadingV1> }
  where every i in 1..readings.size { readings[i - 1].at < readings[i].at }

pub WorkoutV1 is Bytes { is_saved = true }

data ReadingV1 { at: Second, bpm: Int where it >= 1 }
