import system { FakeDisk }
import /src/logbook { Log }
import /src/samples { steady }
import /src/version { Version }
import /src/workout { Key }
import ./folder { Folder }

with Fs, Disk, FileInfo, FileControl = FakeDisk.new()

// Saves a workout of each kind, and their log.
fn synced_log() -> Log {
  folder = Folder.open("data")
  versions: List<Version> = [
    :readable(steady(:watch, "run", 0, 60)),
    :readable(steady(:watch, "tap", 90, 90)),
    :readable(steady(:strap, "gym", 100, 160)),
    :unreadable(Key { tracker: :strap, id: "bad" }, "end is null"),
  ]

  var logbook = Logbook(180)
  for version in versions {
    folder.write(:workout(version))
    logbook.put(version)
  }

  folder.write(:log(logbook.log()))
  logbook.log()
}

fn log_read_with(max_bpm: MaxBpm?) -> Log {
  var logbook = read_logbook("data", max_bpm)
  logbook.log()
}

test "the saved workouts are read with the log's maximum, unless another is given" {
  log = synced_log()
  _lock = Folder.open("data")
  expect log_read_with(none) == log and log_read_with(200).max_bpm == 200
}

test "a workout of the log is read even if the listing misses it" {
  log = synced_log()
  for _ in Tracker.all { Fs.list.answer_next(:ok([])) }
  expect log_read_with(none) == log
  expect Fs.list.calls.size == 2
}

test "a service's folder that was deleted has no workouts, and isn't made again" {
  log = synced_log()
  io.remove_tree("data/strap")
  expect log_read_with(none) == Log { ..log, sessions: log.sessions[..1], set_aside: [] }
  expect not io.exists("data/strap")
}

test "there has to be a log, but a damaged one matters only if its maximum is needed" {
  log = synced_log()
  Fs.files["data/log.json"] = copy each("", "\{", "\{\}", `{"max_heart_rate": 0}`).bytes
  expect log_read_with(none) fails Damaged { .. }
  expect log_read_with(180) == log

  io.remove("data/log.json")
  expect log_read_with(180) fails NoLog { .. }
}
