// workout-sync FOLDER --watch-allowance N/TIME --strap-allowance N/TIME [--max-heart-rate BPM]
import cli
import client
import io
import system
import tasks
import web
import ./allowance { Allowance }
import ./logbook { Logbook }
import ./reply
import ./service { Service }
import ./store { Damaged, Folder, NotSaved, Store }
import ./sync { Outcome, Source }
import ./workout { Tracker }
import ./zones { MaxBpm }

// The claims on requests and on what's saved are made of these functions, so nothing may go round
// them.
claim never uses network except [reply.get]
claim never uses reply.get except [Service.send_in_turn]
claim never uses Service.send_in_turn except [Service.pull]
claim never uses Store except [store.save]
claim never uses store.save except [Service.send_in_turn, sync.rewrite_log, sync.record]
claim never uses sync.record except [sync.record_all]

// Pulls new workouts from the services at WATCH_URL and STRAP_URL, with WATCH_TOKEN and
// STRAP_TOKEN, and merges them into FOLDER/log.json.
data Options {
  folder: cli.File,              // where the log and the saved positions are kept
  watch_allowance: Allowance,    // the watch service's request allowance, such as 100/15m
  strap_allowance: Allowance,    // the same for the strap service
  max_heart_rate: MaxBpm = 190,  // zones 2 to 5 start at 60, 70, 80 and 90% of this
}

Options is cli.Cli {
  folder as "FOLDER",
  watch_allowance as "--watch-allowance N/TIME",
  strap_allowance as "--strap-allowance N/TIME",
  max_heart_rate as "--max-heart-rate BPM"
}

const service_failed: u8 = 1
const bad_setting: u8 = 2
const folder_failed: u8 = 3

data FolderInUse {}

fn services_from(options: Options) -> List<Service> {
  watch = web.from_env(url: "WATCH_URL", bearer: "WATCH_TOKEN")
  strap = web.from_env(url: "STRAP_URL", bearer: "STRAP_TOKEN")
  [
    Service { tracker: :watch, api: watch, allowance: options.watch_allowance },
    Service { tracker: :strap, api: strap, allowance: options.strap_allowance },
  ]
}

fn sync_folder(path: Path, services: [Service], max_bpm: MaxBpm) -> List<Outcome> {
  // Syncing starts from a logbook that has every workout which was read from either service's
  // folder.
  claim before sync.sync(_, loaded) {
    (every tracker in Tracker.all { Folder.workouts(tracker: tracker) returned _ })
      and every Folder.workouts(_, _) returned saved {
        every workout in saved { loaded.copies_of(workout.key()) == 1 }
      }
  }

  folder = Folder.create(path)
  _lock = folder.lock() catch io.Error { reason: :busy, .. } { fail FolderInUse {} }

  var logbook = Logbook(max_bpm)
  for tracker in Tracker.all {
    for workout in take folder.workouts(tracker) { logbook.put(workout) }
  }

  sources = services.map(service => Source {
    service,
    cursor: folder.cursor(service.tracker),
    ledger: folder.ledger(service.tracker),
  })

  with Store = folder, Http = client.new_pool(quiet: true) { sync.sync(sources, edit logbook) }
}

fn report_error(exit_code: u8, message: Str) -> u8 {
  io.report(exit_code, "workout-sync: {system.unquoted_line(message)}")
}

fn main() -> u8 {
  options = cli.read<Options>("workout-sync") catch e { return cli.report(e) }
  services = services_from(options) catch e { return io.report(bad_setting, "workout-sync: {e}") }
  outcomes = sync_folder(options.folder.path(), services, options.max_heart_rate) catch e {
    return report_error(folder_failed, match e {
      FolderInUse(_) => "another run is using the folder"
      Damaged(damaged) => "{damaged.path} is damaged, or is from a later version"
      NotSaved(not_saved) => "can't save: {not_saved.reason}"
      io.Error(error) => error.text()
      tasks.CancelReason(_) => "the run was interrupted"
    })
  }

  var exit_code: u8 = 0
  for outcome in outcomes {
    Console.print(
      "{outcome.tracker.name}: {outcome.workouts.with_noun("workout", "workouts")} pulled"
    )
    if outcome.failure is some(reason) {
      exit_code = report_error(service_failed, "{outcome.tracker.name} isn't up to date: {reason}")
    }
  }

  exit_code
}
