// What's kept from one run to the next, and the folder that it's kept in.
import bytes
import codec
import io
import json { Json }
import sha256
import ./allowance { Ledger }
import ./log_format { Outline }
import ./logbook { Log, Logbook }
import ./version { Version }
import ./workout { Key, Tracker }
import ./workout_file { WorkoutFile }
import ./zones { MaxBpm }

pub type Item =
  | workout(Version)
  | log(Log)
  | position(tracker: Tracker, from: Text?, to: Text)
  | ledger(Tracker, Ledger)

pub port Store {
  // Replaces the item whole. Once it's `saved`, it survives a power cut, unless a dry run drops it.
  save(item: Item) keeps within forever -> saved | failed(Text)

  // Whether the service's workouts can still be kept with those that the run began with.
  can_keep(tracker: Tracker) readonly within forever -> yes | no(Text)
}

pub data NotSaved { reason: Text }

// There's nowhere left to keep a service's workouts, so there's no use in pulling them.
pub data CannotKeep { reason: Text }

pub fn save(item: Item) {
  claim succeeds == (Store.save(item) returned :saved)

  match Store.save(item) {
    :saved => {}
    :failed(reason) => fail NotSaved { reason }
    :timed_out | :canceled | :malformed => fail NotSaved { reason: "a save was interrupted" }
  }
}

pub fn fail_unless_can_keep(tracker: Tracker) {
  match Store.can_keep(tracker) {
    :yes => {}
    :no(reason) => fail CannotKeep { reason }
    :timed_out | :canceled | :malformed => fail CannotKeep { reason: "a check was interrupted" }
  }
}

// A folder that's kept open, so that it can't be taken for a new one of the same name.
type Opened { path: Path, handle: io.Folder }

data Deleted { path: Path }

Deleted is Shown {
  fn text(self) -> Text { "{@path} was deleted or moved during the run" }
}

fn Opened.fail_if_deleted(self) {
  if @handle.stat() is some(own) and io.stat(@path) is some(named) and named.is_same_file(own) {
    return
  }

  fail Deleted { path: @path }
}

// Through the handle, a save can't reach a new folder, however long the run is suspended.
fn Opened.save(self, name: Str, contents: [u8]) {
  @handle.save(name, contents) catch e {
    @fail_if_deleted()  // A deletion is the better reason to give.
    fail e
  }

  @fail_if_deleted()
}

// The folder that a run saves in. No other run can have it until this is dropped.
pub type Folder { top: Opened, _lock: io.Lock, services: Map<Tracker, Opened> }

pub data Damaged { path: Path }

pub fn Damaged.message(self) -> Text { "{@path} is damaged, or is from a later version" }

data Position { cursor: Text }
Position is Json { is_saved = true }

const position_name = "position.json"
const workout_suffix = ".workout"

fn log_path(folder: Path) -> Path { "{folder}/log.json" }

fn ledger_name(tracker: Tracker) -> Text { "{tracker.name}-requests.json" }

// An id can be any text, so it's hashed to make a name that's safe and distinct on every disk.
fn workout_name(key: Key) -> Text { codec.hex(sha256.sha256(key.id)) + workout_suffix }

// A service's position is kept with its workouts, so that whoever deletes those deletes it too.
fn tracker_path(folder: Path, tracker: Tracker) -> Path { "{folder}/{tracker.name}" }

// Makes whichever folders are missing. Fails with `busy` if another run has the folder, and then
// leaves it as it was.
pub fn Folder.open(path: Path) -> Folder {
  claim before io.Folder.make_folders { io.Folder.lock returned _ }
  claim never uses files except [
    files.read,
    io.Folder.open_or_create,
    io.Folder.open_to_edit,
    io.Folder.lock,
    io.Folder.make_folders,
  ]

  top = Opened { path, handle: io.Folder.open_or_create(path) }
  lock = top.handle.lock(0s)

  var services = Map<Tracker, Opened>()
  for tracker in Tracker.all {
    // The user may have made it a link, which only a path follows.
    top.handle.make_folders(tracker.name) catch io.Error { reason: :link, .. } {}
    inner = tracker_path(path, tracker)
    services[tracker] = Opened { path: inner, handle: io.Folder.open_to_edit(inner) }
  }

  Folder { top, _lock: lock, services }
}

pub Folder is Store {
  fn save(self, item: Item) -> Store.save {
    @write(item) catch e { return :failed("{e}") }
    :saved
  }

  fn can_keep(self, tracker: Tracker) -> Store.can_keep {
    @services[tracker].fail_if_deleted() catch e { return :no("{e}") }
    :yes
  }
}

// A store for a dry run, which drops workouts, logs and positions. It does save the ledgers, since
// its requests and waits are as real to a service as a sync's.
pub data DryFolder { folder: read Folder }

pub DryFolder is Store {
  fn save(self, item: Item) -> Store.save {
    claim if item is :ledger(_, _) and result is :saved { Folder.write(@folder, item) returned _ }

    match item {
      :ledger(_, _) => @folder.write(item) catch e { return :failed("{e}") }
      :workout(_) | :log(_) | :position(_, _, _) => {
        @folder.top.fail_if_deleted() catch e { return :failed("{e}") }
      }
    }

    :saved
  }

  // A dry run goes by the workouts that it read at the start, and keeps none, so it has no more
  // need of a service's folder. If the whole folder is deleted, its next save notices.
  fn can_keep(self, _tracker: Tracker) -> Store.can_keep { :yes }
}

fn Folder.write(self, item: Item) {
  // A ledger goes in a file of its own, so saving one can't touch anything else.
  claim before io.Folder.save(folder, name, _, _, _) {
    if item is :ledger(tracker, _) {
      identical(folder, @top.handle) and name == ledger_name(tracker)
    }
  }

  claim if item is not :log(_) { io.save never called }
  claim never uses files except [files.read, io.save, io.Folder.save]

  @top.fail_if_deleted()
  match item {
    :workout(latest) => {
      key = latest.key()
      @services[key.tracker].save(workout_name(key), bytes.encode(WorkoutFile { latest }))
    }
    :log(log) => @write_log(log_format.encode(log))
    :position(tracker, from, to) => @move_position(tracker, from, to)
    :ledger(tracker, ledger) => @top.save(ledger_name(tracker), json.encode(ledger))
  }
}

// The user may have made the log a link, which only a path follows.
fn Folder.write_log(self, contents: [u8]) {
  if @top.handle.stat("log.json")?.kind is some(:link) {
    io.save(log_path(@top.path), contents)
    @top.fail_if_deleted()
  } else {
    @top.save("log.json", contents)
  }
}

// The lock doesn't stop the user from emptying or restoring a service's folder during a run. Its
// position then isn't where the run left it, and the workouts before that may be gone.
fn Folder.move_position(self, tracker: Tracker, from: Text?, to: Str) {
  claim before io.Folder.save(_, _, _, _, _) {
    last Folder.cursor(_, whose) returned found and whose == tracker and found == from
  }

  service = @services[tracker]
  service.fail_if_deleted()
  changed = service.handle.error(position_name, :changed)
  found = @cursor(tracker) catch Damaged(_) { fail changed }
  if found != from { fail changed }
  service.save(position_name, json.encode(Position { cursor: to }))
}

pub fn Folder.workouts(self, tracker: Tracker) -> List<Version> {
  workouts_in(tracker_path(@top.path, tracker))
}

fn workouts_in(folder: Path) -> List<Version> {
  io.list_names(folder)
    .filter(name => name.ends_with(workout_suffix) and not name.starts_with("."))
    .map(name => read_workout("{folder}/{name}"))
}

fn read_workout(path: Path) -> Version {
  bytes.try_decode<WorkoutFile>(io.read(path))?.latest else fail Damaged { path }
}

pub fn Folder.has_log(self) -> Bool { io.exists(log_path(@top.path)) }

pub fn Folder.cursor(self, tracker: Tracker) -> Text? {
  read_json<Position>("{tracker_path(@top.path, tracker)}/{position_name}")?.cursor
}

pub fn Folder.ledger(self, tracker: Tracker) -> Ledger {
  read_json<Ledger>("{@top.path}/{ledger_name(tracker)}") else Ledger()
}

fn read_json<T: Json + Owned>(path: Path) -> T? {
  contents = io.read(path) catch io.Error { reason: :missing, .. } { return none }
  json.decode_saved<T>(contents) catch _ { fail Damaged { path } }
}

pub data NoLog { folder: Path }

// Reads the saved workouts without the lock, so a sync may be running. That replaces each file
// whole, and saves a workout before any log that has it. The maximum defaults to the log's.
pub fn read_logbook(path: Path, max_bpm: MaxBpm?) -> Logbook {
  log = io.read(log_path(path)) catch io.Error { reason: :missing, .. } {
    fail NoLog { folder: path }
  }

  outline: Outline? = json.decode<Outline>(log) catch _ { none }
  chosen_max = max_bpm else outline?.max_heart_rate else fail Damaged { path: log_path(path) }
  var logbook = Logbook(chosen_max), unlisted = Set.of(outline?.keys() else [])
  for tracker in Tracker.all {
    // To a sync too, a service's folder that has been deleted has no workouts.
    if not io.exists(tracker_path(path, tracker)) { continue }
    for workout in take workouts_in(tracker_path(path, tracker)) {
      _ = unlisted.swap_remove(workout.key())
      logbook.put(workout)
    }
  }

  // On some disks, a listing can miss a file that's replaced while it's being made.
  for key in unlisted {
    file: Path = "{tracker_path(path, key.tracker)}/{workout_name(key)}"
    if io.exists(file) { logbook.put(read_workout(file)) }
  }

  logbook
}
