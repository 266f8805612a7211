// Reads saved files, and tells one that's damaged from one that's missing.
import bytes
import io
import json { Json }
import /src/version { Version }
import /src/workout_file { WorkoutFile }
import ./layout { is_workout_name }

pub data Damaged { path: Path }

Damaged is Shown {
  fn text(self) -> Text { "{@path} is damaged, or is from a later version" }
}

internal fn workouts_in(folder: Path) -> List<Version> {
  io.list_names(folder).filter(is_workout_name).map(name => read_workout("{folder}/{name}"))
}

internal fn read_workout(path: Path) -> Version {
  bytes.try_decode<WorkoutFile>(io.read(path))?.latest else fail Damaged { path }
}

internal fn read_json<T: Json + Owned>(path: Path) -> T? {
  contents = io.read(path) catch io.Error { reason: :missing, .. } { return none }
  json.decode_saved<T>(contents) catch _ { fail Damaged { path } }
}
