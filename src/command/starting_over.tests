// Deleting a folder to start over, during a run or between two.
import io
import sim
import server/scenarios {
  Behavior, CommandResult, HostProcess, PeerResponse, Peers, run_command, set_peer,
  set_peer_behavior, start_command, wait,
}
import ./helpers {
  Feeds, Quota, asks_to_wait, log_text, logged_zones, morning_zones, recorded, sessions, snapshot,
  sync_command, with_busy_morning, with_feeds, workout,
}

with scenarios, Peers = Feeds {}

const refused = "workout-sync: another run is using the folder\n"

fn logged_names() -> List<Text> { sessions().map(session => copy session.cut(':').0) }

// ## While a run waits

fn five_pages(letter: Str) -> List<List<Text>> {
  List.filled_by(5, i => {
    day = "2027-01-0{5 + i}"
    [recorded("{letter}{i + 1}", "{day}T07:00:00", "{day}T08:00:00", "150")]
  })
}

// Starts a run for the wrong account, and returns while that waits after two pages.
fn start_waiting(options: Str = "") -> HostProcess {
  (Peers.watch.pages, Peers.wrong_watch.pages) = (five_pages("w"), five_pages("x"))
  Peers.wrong_watch.allowance = Quota { requests: 2, window: 4s }
  process = start_command("{sync_command(wrong_account: true)} {options}")
  wait(1s)
  expect Peers.wrong_watch.cursors == ["0", "1"]
  process
}

fn sync_right_account() {
  expect run_command(sync_command())
    == CommandResult { stdout: "watch: 5 workouts pulled\nstrap: 0 workouts pulled\n" }
  expect logged_names() == ["watch w1", "watch w2", "watch w3", "watch w4", "watch w5"]
}

test "a service's folder that's deleted while a run waits is pulled again in full" {
  with_busy_morning(() => {
    process = start_command(sync_command())
    wait(1m)
    io.remove_tree("data/strap")
    expect run_command(sync_command()).exit_code == 3
    expect process.wait_for_exit(5m) == 3
    expect process.stderr().ends_with("data/strap was deleted or moved during the run\n")

    expect run_command(sync_command()).exit_code == 0
    expect logged_zones() == morning_zones
  })
}

test "a run that's refused doesn't bring back a service's folder for the one that's waiting" {
  options = each("", "--dry-run")
  with_feeds(() => {
    first = start_waiting()
    io.remove_tree("data/watch")
    expect run_command("{sync_command()} {options}")
      == CommandResult { exit_code: 3, stderr: refused }
    expect not io.exists("data/watch")
    expect first.wait_for_exit(1m) == 3 and Peers.wrong_watch.cursors == ["0", "1"]
    sync_right_account()
  })
}

test "a waiting sync saves nothing in a service's folder that's made again by hand" {
  with_feeds(() => {
    first = start_waiting()
    io.remove_tree("data/watch")
    io.make_folders("data/watch")
    expect first.wait_for_exit(1m) == 3
    sync_right_account()
  })
}

test "a wait that comes after a service's folder is deleted is still obeyed by the next run" {
  with_feeds(() => {
    set_peer_behavior("watch", Behavior { ..asks_to_wait("7200"), delay: 10s })

    began = Clock.monotonic()
    first = start_command(sync_command())
    wait(5s)
    io.remove_tree("data/watch")
    expect first.wait_for_exit(6s) == 3

    set_peer_behavior("watch", Behavior {})
    expect run_command(sync_command()).exit_code == 0 and Peers.watch.heard[0] >= began + 2h
  })
}

test "a dry run goes on if a service's folder is deleted, as does a sync that's done with it" {
  (options, folder) = each(("--dry-run", "watch"), ("", "strap"))
  with_feeds(() => {
    first = start_waiting(options)
    io.remove_tree("data/{folder}")
    expect first.wait_for_exit(1m) == 0 and not io.exists("data/{folder}")
  })
}

test "a waiting run whose whole folder is deleted and synced again leaves the new one alone" {
  options = each("", "--dry-run")
  with_feeds(() => {
    first = start_waiting(options)
    io.remove_tree("data")
    sync_right_account()
    before = snapshot("data")
    expect first.wait_for_exit(1m) == 3
    expect snapshot("data") == before and Peers.wrong_watch.cursors == ["0", "1"]
  })
}

// `restored` is put back as it was after the first page, as from a backup.
type Upset = emptied | made_again | restored

fn upset_folder(folder: Path, upset: Upset, backup: [(Text, List<u8>)]) {
  for name in io.list_names(folder) { io.remove("{folder}/{name}") }
  match upset {
    :emptied => {}
    :made_again => {
      io.remove(folder)
      io.make_folders(folder)
    }
    :restored => for (name, contents) in backup { io.save("{folder}/{name}", contents) }
  }
}

test "whenever and however a service's folder is reset, the next run logs every workout" {
  upset = each(Upset.all)
  pages_saved = each(1..=3)
  with_busy_morning(() => {
    Peers.strap.pages.push([recorded("row", "12:00:00", "12:05:00", "145", step: 1m)])

    folder: Path = "data/strap"
    process = start_command(sync_command())
    wait(1m)
    backup = io.list_names(folder).map(name => (name, io.read("{folder}/{name}")))
    wait(3m * (pages_saved - 1))
    upset_folder(folder, upset, backup)
    _ = process.wait_for_exit(10m)

    expect run_command(sync_command()).exit_code == 0
    expect logged_zones() == morning_zones + ["5:00 = 0:00 0:00 5:00 0:00 0:00"]
  })
}

// ## At any moment of a run

fn one_page(letter: Str) -> List<List<Text>> {
  [[workout("{letter}1", "07:00:00", "08:00:00"), workout("{letter}2", "09:00:00", "10:00:00")]]
}

const most_operations = 200

// Runs `meanwhile` while a run for the wrong account is suspended before its nth file operation.
// Returns what each gave, or none if the run doesn't get that far.
fn interrupt<R>(n: Int, options: Str, meanwhile: concurrent fn() -> R) -> (CommandResult, R)? {
  (Peers.watch.pages, Peers.wrong_watch.pages) = (one_page("w"), one_page("x"))
  (run, result) = sim.pause_at_file_operation(
    n,
    1m,
    () => run_command("{sync_command(wrong_account: true)} {options}"),
    _ => meanwhile(),
  )
  if n == most_operations { expect result is none }  // So no operation is left out.
  (run, try result)
}

// A file manager deletes a folder by moving it to the trash.
type Deletion = removed | moved

fn delete(folder: Path, deletion: Deletion) {
  if deletion is :removed { io.remove_tree(folder) } else { io.rename(folder, "trash") }
}

test "whenever a service's folder is deleted, the sync stops and the next one starts afresh" {
  set_time_limit(120s)
  operation = each(1..=most_operations)
  deletion = each(Deletion.all)
  with_feeds(() => {
    (first, some(was_pulling)) = interrupt(operation, "", () => {
      if Peers.wrong_watch.heard.is_empty() { return none }
      is_pulling = not io.exists("data/watch/position.json")
      delete("data/watch", deletion)
      before = snapshot("data")
      expect run_command(sync_command()) == CommandResult { exit_code: 3, stderr: refused }
      expect snapshot("data") == before

      io.make_folders("data/watch")
      some(is_pulling)
    }) else return

    expect first.exit_code == 3 or (first.exit_code == 0 and not was_pulling)
    expect io.list_names("data/watch").is_empty()
    expect run_command(sync_command()).exit_code == 0 and logged_names() == ["watch w1", "watch w2"]
  })
}

test "whenever the whole folder is deleted, the run stops and leaves the new one alone" {
  set_time_limit(120s)
  operation = each(1..=most_operations)
  (options, deletion) = (each("", "--dry-run"), each(Deletion.all))
  with_feeds(() => {
    (first, (had_begun, before)) = interrupt(operation, options, () => {
      has_begun = io.exists("data/watch")
      io.make_folders("data")
      delete("data", deletion)
      expect run_command(sync_command()).exit_code == 0
        and logged_names() == ["watch w1", "watch w2"]
      (has_begun, snapshot("data"))
    }) else return

    // A run that had no folder yet simply comes second, and starts from the new position.
    if not had_begun and first.exit_code == 0 {
      expect Peers.wrong_watch.cursors == ["1"] and logged_names() == ["watch w1", "watch w2"]
    } else {
      expect first.exit_code == 3 and snapshot("data") == before
    }
  })
}

test "a sync that's pulling from a deleted folder stops with 3, whatever the service answers" {
  answer = each(
    Behavior { response: :status(401) },
    Behavior { response: :status(503) },
    asks_to_wait("7200"),
    Behavior { response: :status(200), body: `{"workouts": [], "has_more": false}` },
  )
  with_feeds(() => {
    set_peer_behavior("watch", Behavior { ..answer, delay: 10s })
    first = start_command(sync_command())
    wait(5s)
    io.remove_tree("data/watch")
    expect first.wait_for_exit(6s) == 3 and not io.exists("data/watch")
  })
}

// ## The log afterward

test "the log loses a deleted folder's only workout, even if both services refuse" {
  with_feeds(() => {
    Peers.watch.pages = [[recorded("a", "07:00:00", "08:00:00", "150")]]
    expect run_command(sync_command()).exit_code == 0
    io.remove_tree("data/watch")

    for name in ["watch", "strap"] { set_peer(name, :status(401)) }
    expect run_command(sync_command(max_bpm: 180)).exit_code == 1
    expect sessions().is_empty() and log_text().contains(`"max_heart_rate": 180`)

    expect run_command(sync_command("new", max_bpm: 180)).exit_code == 1
    expect not io.exists("new/log.json") and run_command("new --report day").exit_code == 3
  })
}

type LogFile = kept | damaged | removed

test "whatever is deleted, a sync that gets no page leaves the log true to what's left" {
  kept: List<Str> = each([], ["watch"], ["strap"], ["watch", "strap"])
  log = each(LogFile.all)
  response = each(PeerResponse.status(401), :status(503), :down, :stall)
  with_feeds(() => {
    Peers.watch.pages = [[workout("a", "07:00:00", "08:00:00")]]
    Peers.strap.pages = [[workout("a", "09:00:00", "10:00:00")]]
    expect run_command(sync_command()).exit_code == 0

    for name in ["watch", "strap"] {
      if not kept.has(name) { io.remove_tree("data/{name}") }
      set_peer(name, response)
    }

    if log is :damaged { io.save("data/log.json", "?") }
    if log is :removed { io.remove("data/log.json") }
    expect run_command(sync_command(max_bpm: 180)).exit_code == 1

    if log is :removed and kept.is_empty() {
      expect not io.exists("data/log.json")
    } else {
      expect logged_names() == kept.map(name => "{name} a")
      expect log_text().contains(`"max_heart_rate": 180`)
    }
  })
}
