import file_details
import system { FakeDisk }
import ./first_release
import ./samples { steady }
import ./workout { Reading, Workout }

with Fs, Disk, FileInfo, FileControl = FakeDisk.new()

test "a new folder has nothing in it" {
  folder = Folder.open("data")
  expect folder.workouts(:watch).is_empty() and folder.cursor(:watch) is none
  expect folder.ledger(:watch) == Ledger()
}

test "each service's items read back, apart from the other's" {
  folder = Folder.open("data")
  run = Version.readable(steady(:watch, "1", 0, 60))
  var ledger = Ledger()
  ledger.open_request()
  with Store = folder {
    for item in [Item.workout(run), :position(:watch, none, "p2"), :ledger(:watch, ledger)] {
      save(item)
    }
  }

  expect folder.workouts(:watch) == [run] and folder.workouts(:strap).is_empty()
  expect folder.cursor(:watch) == "p2" and folder.cursor(:strap) is none
  expect folder.ledger(:watch) == ledger and folder.ledger(:strap) == Ledger()
}

test "a workout with any id is saved once, in its latest version" {
  id = each("", "..", "../log.json", "a/b", "x".repeat(1000))
  folder = Folder.open("data")
  with Store = folder {
    save(:workout(:readable(steady(:strap, id, 0, 60))))
    save(:workout(:unreadable(Key { tracker: :strap, id }, "end is null")))
    save(:workout(:readable(steady(:strap, id, 0, 30))))
  }

  expect folder.workouts(:strap) == [:readable(steady(:strap, id, 0, 30))]
}

test "a workout that was saved before files had versions is read, and replaced" {
  folder = Folder.open("data")
  key = Key { tracker: :watch, id: "c" }
  Fs.files[first_release.path(key)] = first_release.sample()
  expect folder.workouts(:watch) == [:readable(Workout(key, 1_799_139_600, 1_799_139_660, []))]

  with Store = folder { save(:workout(:unreadable(key, "end is null"))) }
  expect folder.workouts(:watch) == [:unreadable(key, "end is null")]
}

type Pulse = Int where 1 <= it <= 600

test "such a workout loses its readings above 300, and no others" (pulses: List<Pulse>) {
  folder = Folder.open("data")
  key = Key { tracker: :strap, id: "s" }
  saved = List.filled_by(pulses.size, second => (second, Int(pulses[second])))
  Fs.files[first_release.path(key)] = first_release.file(key, 0, pulses.size, saved)

  kept = saved.filter(((_, bpm)) => bpm <= 300).map(((at, bpm)) => Reading { at, bpm })
  expect folder.workouts(:strap)
    == [:readable(Workout { start: 0, end: pulses.size, key, readings: kept })]
}

test "a damaged file isn't taken for a missing one" {
  folder = Folder.open("data")
  for path in ["data/watch/a.workout", "data/watch/position.json", "data/watch-requests.json"] {
    Fs.files[path] = copy "?".bytes
  }

  expect folder.workouts(:watch) fails Damaged { .. }
  expect folder.cursor(:watch) fails Damaged { .. }
  expect folder.ledger(:watch) fails Damaged { .. }
}

test "a full disk is reported" {
  folder = Folder.open("data")
  Fs.free_bytes = 0
  with Store = folder {
    expect save(:position(:watch, none, "p2")) fails NotSaved { .. }
  }
}

test "a folder can't keep the workouts of a service whose own is deleted, and a dry run needn't" {
  folder = Folder.open("data")
  io.remove_tree("data/watch")
  with Store = folder {
    expect fail_unless_can_keep(:watch) fails CannotKeep {
      reason: "data/watch was deleted or moved during the run",
    }

    expect fail_unless_can_keep(:strap) succeeds
  }

  with Store = DryFolder { folder } { expect fail_unless_can_keep(:watch) succeeds }
}

test "a service's folder or the log may be a link to elsewhere in the folder" {
  io.make_folders("data/old/watch")
  file_details.make_symlink("old/watch", "data/watch")
  file_details.make_symlink("old/log.json", "data/log.json")
  folder = Folder.open("data")
  var logbook = Logbook(200)
  with Store = folder {
    save(:log(logbook.log()))
    save(:position(:watch, none, "p2"))
  }

  expect Fs.files.keys().sorted() == ["data/old/log.json", "data/old/watch/position.json"]
}

// ## A dry run

test "a dry run's store saves a ledger, and nothing else" {
  folder = Folder.open("data")
  var logbook = Logbook(200), ledger = Ledger()
  ledger.open_request()
  with Store = DryFolder { folder } {
    save(:workout(:readable(steady(:watch, "1", 0, 60))))
    save(:log(logbook.log()))
    save(:position(:watch, none, "p2"))
    save(:ledger(:watch, ledger))
  }

  expect Fs.files.keys() == ["data/watch-requests.json"] and folder.ledger(:watch) == ledger
}

test "a dry run's store reports a ledger that can't be saved" {
  folder = Folder.open("data")
  Fs.free_bytes = 0
  with Store = DryFolder { folder } { expect save(:ledger(:watch, Ledger())) fails NotSaved { .. } }
}

// ## Reading for a report

// Saves a workout of each kind, and their log.
fn synced_log() -> Log {
  folder = Folder.open("data")
  versions: List<Version> = [
    :readable(steady(:watch, "run", 0, 60)),
    :readable(steady(:watch, "tap", 90, 90)),
    :readable(steady(:strap, "gym", 100, 160)),
    :unreadable(Key { tracker: :strap, id: "bad" }, "end is null"),
  ]

  var logbook = Logbook(180)
  for version in versions {
    folder.write(:workout(version))
    logbook.put(version)
  }

  folder.write(:log(logbook.log()))
  logbook.log()
}

fn log_read_with(max_bpm: MaxBpm?) -> Log {
  var logbook = read_logbook("data", max_bpm)
  logbook.log()
}

test "the saved workouts are read with the log's maximum, unless another is given" {
  log = synced_log()
  _lock = Folder.open("data")
  expect log_read_with(none) == log and log_read_with(200).max_bpm == 200
}

test "a workout of the log is read even if the listing misses it" {
  log = synced_log()
  for _ in Tracker.all { Fs.list.answer_next(:ok([])) }
  expect log_read_with(none) == log
  expect Fs.list.calls.size == 2
}

test "a service's folder that was deleted has no workouts, and isn't made again" {
  log = synced_log()
  io.remove_tree("data/strap")
  expect log_read_with(none) == Log { ..log, sessions: log.sessions[..1], set_aside: [] }
  expect not io.exists("data/strap")
}

test "there has to be a log, but a damaged one matters only if its maximum is needed" {
  log = synced_log()
  Fs.files["data/log.json"] = copy each("", "\{", "\{\}", `{"max_heart_rate": 0}`).bytes
  expect log_read_with(none) fails Damaged { .. }
  expect log_read_with(180) == log

  io.remove("data/log.json")
  expect log_read_with(180) fails NoLog { .. }
}
