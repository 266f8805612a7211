// The names of the files and folders that a run keeps.
import codec
import sha256
import /src/workout { Key, Tracker }

// The name has to be written here. One from a constant counts as data, and a save wouldn't then
// follow a link.
internal fn log_path(top: Path) -> Path { "{top}/log.json" }

internal fn ledger_name(tracker: Tracker) -> Text { "{tracker.name}-requests.json" }

// ## A service's own folder

internal fn service_path(top: Path, tracker: Tracker) -> Path { "{top}/{tracker.name}" }

// A service's position is kept with its workouts, so that whoever deletes those deletes it too.
internal const position_name = "position.json"

const workout_suffix = ".workout"

// An id can be any text, so it's hashed to make a name that's safe and distinct on every disk.
internal fn workout_name(key: Key) -> Text { codec.hex(sha256.sha256(key.id)) + workout_suffix }

// A hidden file is a save that's unfinished, or another program's.
internal fn is_workout_name(name: Str) -> Bool {
  name.ends_with(workout_suffix) and not name.starts_with(".")
}
