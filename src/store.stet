// What's kept from one run to the next, and the folder that it's kept in.
import bytes
import codec
import io
import json { Json }
import sha256
import ./allowance { Ledger }
import ./log_format { Outline }
import ./logbook { Log, Logbook }
import ./version { Version }
import ./workout { Key, Tracker }
import ./workout_file { WorkoutFile }
import ./zones { MaxBpm }

pub type Item =
  | workout(Version)
  | log(Log)
  | position(tracker: Tracker, from: Text?, to: Text)
  | ledger(Tracker, Ledger)

pub port Store {
  // Replaces the item whole. Once it's `saved`, it survives a power cut, unless a dry run drops it.
  save(item: Item) keeps within forever -> saved | failed(Text)
}

pub data NotSaved { reason: Text }

pub fn save(item: Item) {
  claim succeeds == (Store.save(item) returned :saved)

  match Store.save(item) {
    :saved => {}
    :failed(reason) => fail NotSaved { reason }
    :timed_out | :canceled | :malformed => fail NotSaved { reason: "a save was interrupted" }
  }
}

// Hold its lock while you use it.
pub type Folder { path: Path }

pub data Damaged { path: Path }

pub fn Damaged.message(self) -> Text { "{@path} is damaged, or is from a later version" }

data Position { cursor: Text }
Position is Json { is_saved = true }

const workout_suffix = ".workout"

pub fn Folder.create(path: Path) -> Folder {
  claim never uses files except [io.make_folders]

  folder = Folder { path }
  for tracker in Tracker.all { io.make_folders(folder.tracker_path(tracker)) }
  folder
}

// Fails with `busy` if another run has the folder.
pub fn Folder.lock(self) -> io.Lock { io.lock("{@path}/", 0s) }

fn Folder.log_path(self) -> Path { "{@path}/log.json" }

// A service's position is kept with its workouts, so that whoever deletes those deletes it too.
fn Folder.tracker_path(self, tracker: Tracker) -> Path { "{@path}/{tracker.name}" }

fn Folder.position_path(self, tracker: Tracker) -> Path { "{@tracker_path(tracker)}/position.json" }

fn Folder.ledger_path(self, tracker: Tracker) -> Path { "{@path}/{tracker.name}-requests.json" }

// An id can be any text, so it's hashed to make a name that's safe and distinct on every disk.
fn Folder.workout_path(self, key: Key) -> Path {
  name = codec.hex(sha256.sha256(key.id)) + workout_suffix
  "{@tracker_path(key.tracker)}/{name}"
}

pub Folder is Store {
  fn save(self, item: Item) -> Store.save {
    @write(item) catch e { return :failed(e.text()) }
    :saved
  }
}

// A store for a dry run, which drops workouts, logs and positions. It does save the ledgers, since
// its requests and waits are as real to a service as a sync's.
pub data DryFolder { folder: Folder }

pub DryFolder is Store {
  fn save(self, item: Item) -> Store.save {
    claim if item is :ledger(_, _) and result is :saved { Folder.write(@folder, item) returned _ }

    match item {
      :ledger(_, _) => @folder.write(item) catch e { return :failed(e.text()) }
      :workout(_) | :log(_) | :position(_, _, _) => {}
    }

    :saved
  }
}

fn Folder.write(self, item: Item) {
  // A ledger goes in a file of its own, so saving one can't touch anything else.
  claim before io.save(path, _) {
    if item is :ledger(tracker, _) { path == @ledger_path(tracker) }
  }

  claim never uses files except [files.read, io.save]

  match item {
    :workout(latest) => io.save(@workout_path(latest.key()), bytes.encode(WorkoutFile { latest }))
    :log(log) => io.save(@log_path(), log_format.encode(log))
    :position(tracker, from, to) => @move_position(tracker, from, to)
    :ledger(tracker, ledger) => io.save(@ledger_path(tracker), json.encode(ledger))
  }
}

// The lock doesn't stop the user from deleting or restoring a service's folder during a run. Its
// position then isn't where the run left it, and the workouts before that may be gone.
fn Folder.move_position(self, tracker: Tracker, from: Text?, to: Str) {
  claim before io.save(_, _) {
    last Folder.cursor(_, whose) returned found and whose == tracker and found == from
  }

  path = @position_path(tracker)
  found = @cursor(tracker) catch Damaged(_) { fail io.error(path, :changed) }
  if found != from { fail io.error(path, :changed) }
  io.save(path, json.encode(Position { cursor: to }))
}

pub fn Folder.workouts(self, tracker: Tracker) -> List<Version> {
  folder = @tracker_path(tracker)
  io.list_names(folder)
    .filter(name => name.ends_with(workout_suffix) and not name.starts_with("."))
    .map(name => read_workout("{folder}/{name}"))
}

fn read_workout(path: Path) -> Version {
  bytes.try_decode<WorkoutFile>(io.read(path))?.latest else fail Damaged { path }
}

pub fn Folder.cursor(self, tracker: Tracker) -> Text? {
  read_json<Position>(@position_path(tracker))?.cursor
}

pub fn Folder.ledger(self, tracker: Tracker) -> Ledger {
  read_json<Ledger>(@ledger_path(tracker)) else Ledger()
}

fn read_json<T: Json + Owned>(path: Path) -> T? {
  contents = io.read(path) catch io.Error { reason: :missing, .. } { return none }
  json.decode_saved<T>(contents) catch _ { fail Damaged { path } }
}

pub data NoLog { folder: Path }

// Reads the saved workouts without the lock, so a sync may be running. That replaces each file
// whole, and saves a workout before any log that has it. The maximum defaults to the log's.
pub fn read_logbook(path: Path, max_bpm: MaxBpm?) -> Logbook {
  folder = Folder { path }
  log = io.read(folder.log_path()) catch io.Error { reason: :missing, .. } {
    fail NoLog { folder: path }
  }

  outline: Outline? = json.decode<Outline>(log) catch _ { none }
  chosen_max = max_bpm else outline?.max_heart_rate else fail Damaged { path: folder.log_path() }
  var logbook = Logbook(chosen_max), unlisted = Set.of(outline?.keys() else [])
  for tracker in Tracker.all {
    // To a sync too, a service's folder that has been deleted has no workouts.
    if not io.exists(folder.tracker_path(tracker)) { continue }
    for workout in take folder.workouts(tracker) {
      _ = unlisted.swap_remove(workout.key())
      logbook.put(workout)
    }
  }

  // On some disks, a listing can miss a file that's replaced while it's being made.
  for key in unlisted {
    file = folder.workout_path(key)
    if io.exists(file) { logbook.put(read_workout(file)) }
  }

  logbook
}
