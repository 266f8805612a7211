import file_details
import system { FakeDisk }
import /src/first_release
import /src/logbook { Logbook }
import /src/samples { steady }
import /src/store { CannotKeep, NotSaved, fail_unless_can_keep, save }
import /src/workout { Key, Reading, Workout }

with Fs, Disk, FileInfo, FileControl = FakeDisk.new()

test "a new folder has nothing in it" {
  folder = Folder.open("data")
  expect folder.workouts(:watch).is_empty() and folder.cursor(:watch) is none
  expect folder.ledger(:watch) == Ledger()
}

test "each service's items read back, apart from the other's" {
  folder = Folder.open("data")
  run = Version.readable(steady(:watch, "1", 0, 60))
  var ledger = Ledger()
  ledger.open_request()
  with Store = folder {
    for item in [Item.workout(run), :position(:watch, none, "p2"), :ledger(:watch, ledger)] {
      save(item)
    }
  }

  expect folder.workouts(:watch) == [run] and folder.workouts(:strap).is_empty()
  expect folder.cursor(:watch) == "p2" and folder.cursor(:strap) is none
  expect folder.ledger(:watch) == ledger and folder.ledger(:strap) == Ledger()
}

test "a workout with any id is saved once, in its latest version" {
  id = each("", "..", "../log.json", "a/b", "x".repeat(1000))
  folder = Folder.open("data")
  with Store = folder {
    save(:workout(:readable(steady(:strap, id, 0, 60))))
    save(:workout(:unreadable(Key { tracker: :strap, id }, "end is null")))
    save(:workout(:readable(steady(:strap, id, 0, 30))))
  }

  expect folder.workouts(:strap) == [:readable(steady(:strap, id, 0, 30))]
}

test "a workout that was saved before files had versions is read, and replaced" {
  folder = Folder.open("data")
  key = Key { tracker: :watch, id: "c" }
  Fs.files[first_release.path(key)] = first_release.sample()
  expect folder.workouts(:watch) == [:readable(Workout(key, 1_799_139_600, 1_799_139_660, []))]

  with Store = folder { save(:workout(:unreadable(key, "end is null"))) }
  expect folder.workouts(:watch) == [:unreadable(key, "end is null")]
}

type Pulse = Int where 1 <= it <= 600

test "such a workout loses its readings above 300, and no others" (pulses: List<Pulse>) {
  folder = Folder.open("data")
  key = Key { tracker: :strap, id: "s" }
  saved = List.filled_by(pulses.size, second => (second, Int(pulses[second])))
  Fs.files[first_release.path(key)] = first_release.file(key, 0, pulses.size, saved)

  kept = saved.filter(((_, bpm)) => bpm <= 300).map(((at, bpm)) => Reading { at, bpm })
  expect folder.workouts(:strap)
    == [:readable(Workout { start: 0, end: pulses.size, key, readings: kept })]
}

test "a damaged file isn't taken for a missing one" {
  folder = Folder.open("data")
  for path in ["data/watch/a.workout", "data/watch/position.json", "data/watch-requests.json"] {
    Fs.files[path] = copy "?".bytes
  }

  expect folder.workouts(:watch) fails Damaged { .. }
  expect folder.cursor(:watch) fails Damaged { .. }
  expect folder.ledger(:watch) fails Damaged { .. }
}

test "a full disk is reported" {
  folder = Folder.open("data")
  Fs.free_bytes = 0
  with Store = folder {
    expect save(:position(:watch, none, "p2")) fails NotSaved { .. }
  }
}

test "a folder can't keep the workouts of a service whose own is deleted" {
  folder = Folder.open("data")
  io.remove_tree("data/watch")
  with Store = folder {
    expect fail_unless_can_keep(:watch) fails CannotKeep {
      reason: "data/watch was deleted or moved during the run",
    }

    expect fail_unless_can_keep(:strap) succeeds
  }
}

test "a service's folder or the log may be a link to elsewhere in the folder" {
  io.make_folders("data/old/watch")
  file_details.make_symlink("old/watch", "data/watch")
  file_details.make_symlink("old/log.json", "data/log.json")
  folder = Folder.open("data")
  var logbook = Logbook(200)
  with Store = folder {
    save(:log(logbook.log()))
    save(:position(:watch, none, "p2"))
  }

  expect Fs.files.keys().sorted() == ["data/old/log.json", "data/old/watch/position.json"]
}
