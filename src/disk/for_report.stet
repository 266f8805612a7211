// Reads the folder for a report.
import io
import json
import /src/log_format { Outline }
import /src/logbook { Logbook }
import /src/workout { Tracker }
import /src/zones { MaxBpm }
import ./layout { log_path, service_path, workout_name }
import ./reading { Damaged, read_workout, workouts_in }

pub data NoLog { folder: Path }

NoLog is Shown {
  fn text(self) -> Text { "there's no log in {@folder}, so sync it first" }
}

// Reads the saved workouts without the lock, so a sync may be running. That replaces each file
// whole, and saves a workout before any log that has it. The maximum defaults to the log's.
pub fn read_logbook(path: Path, max_bpm: MaxBpm?) -> Logbook {
  log = io.read(log_path(path)) catch io.Error { reason: :missing, .. } {
    fail NoLog { folder: path }
  }

  outline: Outline? = json.decode<Outline>(log) catch _ { none }
  chosen_max = max_bpm else outline?.max_heart_rate else fail Damaged { path: log_path(path) }
  var logbook = Logbook(chosen_max), unlisted = Set.of(outline?.keys() else [])
  for tracker in Tracker.all {
    // To a sync too, a service's folder that has been deleted has no workouts.
    if not io.exists(service_path(path, tracker)) { continue }
    for workout in take workouts_in(service_path(path, tracker)) {
      _ = unlisted.swap_remove(workout.key())
      logbook.put(workout)
    }
  }

  // On some disks, a listing can miss a file that's replaced while it's being made.
  for key in unlisted {
    file: Path = "{service_path(path, key.tracker)}/{workout_name(key)}"
    if io.exists(file) { logbook.put(read_workout(file)) }
  }

  logbook
}
