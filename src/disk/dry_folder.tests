import io
import system { FakeDisk }
import /src/allowance { Ledger }
import /src/logbook { Logbook }
import /src/samples { steady }
import /src/store { NotSaved, fail_unless_can_keep, save }

with Fs, Disk, FileInfo, FileControl = FakeDisk.new()

test "a dry run's store saves a ledger, and nothing else" {
  folder = Folder.open("data")
  var logbook = Logbook(200), ledger = Ledger()
  ledger.open_request()
  with Store = DryFolder { folder } {
    save(:workout(:readable(steady(:watch, "1", 0, 60))))
    save(:log(logbook.log()))
    save(:position(:watch, none, "p2"))
    save(:ledger(:watch, ledger))
  }

  expect Fs.files.keys() == ["data/watch-requests.json"] and folder.ledger(:watch) == ledger
}

test "a dry run's store reports a ledger that can't be saved" {
  folder = Folder.open("data")
  Fs.free_bytes = 0
  with Store = DryFolder { folder } { expect save(:ledger(:watch, Ledger())) fails NotSaved { .. } }
}

test "a dry run's store doesn't need a service's folder" {
  folder = Folder.open("data")
  io.remove_tree("data/watch")
  with Store = DryFolder { folder } { expect fail_unless_can_keep(:watch) succeeds }
}
