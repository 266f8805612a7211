// The store of a sync: a folder that's locked for the run.
import bytes
import io
import json { Json }
import /src/allowance { Ledger }
import /src/log_format
import /src/store { Item, Store }
import /src/version { Version }
import /src/workout { Tracker }
import /src/workout_file { WorkoutFile }
import ./held_folder { HeldFolder }
import ./layout { ledger_name, log_path, position_name, service_path, workout_name }
import ./reading { Damaged, read_json, workouts_in }

// No other run can have the folder until this is dropped.
pub type Folder { top: HeldFolder, _lock: io.Lock, services: Map<Tracker, HeldFolder> }

data Position { cursor: Text }
Position is Json { is_saved = true }

// Makes whichever folders are missing. Fails with `busy` if another run has the folder, and then
// leaves it as it was.
pub fn Folder.open(path: Path) -> Folder {
  claim before io.Folder.make_folders { io.Folder.lock returned _ }
  claim never uses files except [
    files.read,
    io.Folder.open_or_create,
    io.Folder.open_to_edit,
    io.Folder.lock,
    io.Folder.make_folders,
  ]

  top = HeldFolder { path, handle: io.Folder.open_or_create(path) }
  lock = top.handle.lock(0s)

  var services = Map<Tracker, HeldFolder>()
  for tracker in Tracker.all {
    // The user may have made it a link, which only a path follows.
    top.handle.make_folders(tracker.name) catch io.Error { reason: :link, .. } {}
    inner = service_path(path, tracker)
    services[tracker] = HeldFolder { path: inner, handle: io.Folder.open_to_edit(inner) }
  }

  Folder { top, _lock: lock, services }
}

pub Folder is Store {
  fn save(self, item: Item) -> Store.save {
    @write(item) catch e { return :failed("{e}") }
    :saved
  }

  fn can_keep(self, tracker: Tracker) -> Store.can_keep {
    @services[tracker].fail_if_deleted() catch e { return :no("{e}") }
    :yes
  }
}

internal fn Folder.fail_if_deleted(self) { @top.fail_if_deleted() }

internal fn Folder.write(self, item: Item) {
  // A ledger goes in a file of its own, so saving one can't touch anything else.
  claim before io.Folder.save(folder, name, _, _, _) {
    if item is :ledger(tracker, _) {
      identical(folder, @top.handle) and name == ledger_name(tracker)
    }
  }

  claim if item is not :log(_) { io.save never called }
  claim never uses files except [files.read, io.save, io.Folder.save]

  @fail_if_deleted()
  match item {
    :workout(latest) => {
      key = latest.key()
      @services[key.tracker].save(workout_name(key), bytes.encode(WorkoutFile { latest }))
    }
    :log(log) => @write_log(log_format.encode(log))
    :position(tracker, from, to) => @move_position(tracker, from, to)
    :ledger(tracker, ledger) => @top.save(ledger_name(tracker), json.encode(ledger))
  }
}

// The user may have made the log a link, which only a path follows.
fn Folder.write_log(self, contents: [u8]) {
  path = log_path(@top.path)
  name = "{path.name() else panic("the log's path ends in a name")}"
  if @top.handle.stat(name)?.kind is some(:link) {
    io.save(path, contents)
    @top.fail_if_deleted()
  } else {
    @top.save(name, contents)
  }
}

// The lock doesn't stop the user from emptying or restoring a service's folder during a run. Its
// position then isn't where the run left it, and the workouts before that may be gone.
fn Folder.move_position(self, tracker: Tracker, from: Text?, to: Str) {
  claim before io.Folder.save(_, _, _, _, _) {
    last Folder.cursor(_, whose) returned found and whose == tracker and found == from
  }

  service = @services[tracker]
  service.fail_if_deleted()
  changed = service.handle.error(position_name, :changed)
  found = @cursor(tracker) catch Damaged(_) { fail changed }
  if found != from { fail changed }
  service.save(position_name, json.encode(Position { cursor: to }))
}

// ## What the last run left

pub fn Folder.workouts(self, tracker: Tracker) -> List<Version> {
  workouts_in(@services[tracker].path)
}

pub fn Folder.has_log(self) -> Bool { io.exists(log_path(@top.path)) }

pub fn Folder.cursor(self, tracker: Tracker) -> Text? {
  read_json<Position>("{@services[tracker].path}/{position_name}")?.cursor
}

pub fn Folder.ledger(self, tracker: Tracker) -> Ledger {
  read_json<Ledger>("{@top.path}/{ledger_name(tracker)}") else Ledger()
}
