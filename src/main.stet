// workout-sync FOLDER --watch-allowance N/TIME --strap-allowance N/TIME [--max-heart-rate BPM]
//   [--dry-run]
// workout-sync FOLDER --report day|week|month [--time-zone NAME] [--from DATE] [--to DATE]
//   [--max-heart-rate BPM] [--csv]
import cli
import client
import io
import system
import tasks
import time { Date }
import web
import ./allowance { Allowance }
import ./calendar { Unit }
import ./disk/dry_folder { DryFolder }
import ./disk/folder { Folder }
import ./disk/for_report { read_logbook }
import ./logbook { Logbook, Totals }
import ./reply
import ./report { Report, Request }
import ./report_format
import ./service { Service }
import ./store { Store }
import ./sync { Outcome, Source }
import ./time_format { minutes }
import ./time_zones
import ./workout { Tracker }
import ./zones { MaxBpm }

// The claims on requests and on what's saved are made of these functions, so nothing may go round
// them.
claim never uses network except [reply.get]
claim never uses reply.get except [Service.send_in_turn]
claim never uses Service.send_in_turn except [Service.pull]
claim never uses Store.save except [store.save]
claim never uses store.save except [Service.send_in_turn, sync.rewrite_log, sync.record]
claim never uses sync.record except [sync.record_all]

// Pulls new workouts from the services at WATCH_URL and STRAP_URL, with WATCH_TOKEN and
// STRAP_TOKEN, and merges them into FOLDER/log.json. That needs both allowances. With --report, it
// instead prints the time in each zone of the workouts that have been pulled.
data Options {
  folder: cli.File,             // where the log and the saved positions are kept
  watch_allowance: Allowance?,  // the watch service's request allowance, such as 100/15m
  strap_allowance: Allowance?,  // the same for the strap service
  // zones 2 to 5 start at 60, 70, 80 and 90% of this: by default 190, or in a report the log's
  max_heart_rate: MaxBpm?,
  dry_run: Bool,     // show what the sync would do, and keep none of the workouts
  report: Unit?,     // print a report, with a row for each of these
  time_zone: Text?,  // the report's time zone, such as America/New_York: by default the machine's
  from: Date?,       // its first day, as YYYY-MM-DD: by default that of the first session
  to: Date?,         // its last day: by default the one on which the last session ends
  csv: Bool,         // print it as CSV, in seconds
}
  where report is none or (watch_allowance is none and strap_allowance is none),
    "--report takes no allowance",
    report is none or not dry_run, "--report takes no --dry-run",
    report is not none or (time_zone is none and from is none and to is none and not csv),
    "--time-zone, --from, --to and --csv need --report",
    not (from is some(first) and to is some(last) and first > last), "--from is after --to",
    report is not none or watch_allowance is not none, "--watch-allowance is needed",
    report is not none or strap_allowance is not none, "--strap-allowance is needed"

Options is cli.Cli {
  folder as "FOLDER",
  watch_allowance as "--watch-allowance N/TIME",
  strap_allowance as "--strap-allowance N/TIME",
  max_heart_rate as "--max-heart-rate BPM",
  dry_run as "--dry-run",
  report as "--report PERIOD",
  time_zone as "--time-zone NAME",
  from as "--from DATE",
  to as "--to DATE"
}

const program_name: Literal = "workout-sync"
const default_max_bpm: MaxBpm = 190

const service_failed: u8 = 1
const bad_setting: u8 = 2
const folder_failed: u8 = 3

data FolderInUse {}

FolderInUse is Shown {
  fn text(self) -> Text { "another run is using the folder" }
}

data Interrupted {}

Interrupted is Shown {
  fn text(self) -> Text { "the run was interrupted" }
}

data Synced { outcomes: List<Outcome>, at_start: Totals, at_end: Totals }

fn services_from(options: Options) -> List<Service> {
  watch_allowance = options.watch_allowance else panic("Options requires it of a sync")
  strap_allowance = options.strap_allowance else panic("Options requires it of a sync")
  watch = web.from_env(url: "WATCH_URL", bearer: "WATCH_TOKEN")
  strap = web.from_env(url: "STRAP_URL", bearer: "STRAP_TOKEN")
  [
    Service { tracker: :watch, api: watch, allowance: watch_allowance },
    Service { tracker: :strap, api: strap, allowance: strap_allowance },
  ]
}

// A dry run is the same sync with another store. It takes the lock too, since two runs at once
// wouldn't count each other's requests.
fn sync_folder(path: Path, services: [Service], max_bpm: MaxBpm, is_dry_run: Bool) -> Synced {
  // Syncing starts from a logbook that has every workout which was read from either service's
  // folder.
  claim before sync.sync(_, loaded, _) {
    (every tracker in Tracker.all { Folder.workouts(tracker: tracker) returned _ })
      and every Folder.workouts(_, _) returned saved {
        every workout in saved { loaded.copies_of(workout.key()) == 1 }
      }
  }

  // In either kind of run, the totals are those of that logbook, before and after the one sync.
  claim sync.sync.calls.size <= 1
  claim before sync.sync(_, loaded, _) {
    last Logbook.totals(counted) returned _ and counted == loaded
  }

  claim if succeeds {
    after Logbook.totals returned totals {
      if sync.sync called { result.at_start == totals }
    }
  }

  claim if succeeds {
    any sync.sync(_, left, _) returned outcomes {
      result.outcomes == outcomes and result.at_end == left.totals()
    }
  }

  folder = Folder.open(path) catch io.Error { reason: :busy, .. } { fail FolderInUse {} }

  var logbook = Logbook(max_bpm)
  for tracker in Tracker.all {
    for workout in take folder.workouts(tracker) { logbook.put(workout) }
  }

  sources = services.map(service => Source {
    service,
    cursor: folder.cursor(service.tracker),
    ledger: folder.ledger(service.tracker),
  })

  has_log = folder.has_log()
  at_start = logbook.totals()
  outcomes = with Http = client.new_pool(quiet: true) {
    if is_dry_run {
      with Store = DryFolder { folder } { sync.sync(sources, edit logbook, has_log) }
    } else {
      with Store = folder { sync.sync(sources, edit logbook, has_log) }
    }
  } catch tasks.CancelReason(_) {
    fail Interrupted {}
  }

  Synced { outcomes, at_start, at_end: logbook.totals() }
}

fn main() -> u8 {
  options = cli.read<Options>(program_name) catch e { return cli.report(e) }
  if options.report is some(unit) { run_report(options, unit) } else { run_sync(options) }
}

fn run_sync(options: Options) -> u8 {
  // A dry run makes its folders and takes the lock, and saves nothing but the records of requests.
  claim before Folder.write(_, item) {
    if options.dry_run { item is :ledger(_, _) }
  }

  claim never uses files except [files.read, Folder.open, Folder.write]

  services = services_from(options) catch e { return exit_with(bad_setting, "{e}") }
  max_bpm = options.max_heart_rate else default_max_bpm
  synced = sync_folder(options.folder.path(), services, max_bpm, options.dry_run) catch e {
    return exit_with(folder_failed, system.unquoted_line("{e}"))
  }

  print_synced(synced, options.dry_run)
  if synced.outcomes.any(outcome => outcome.failure is not none) { service_failed } else { 0 }
}

fn print_synced(synced: Synced, is_dry_run: Bool) {
  pulled = if is_dry_run { "to pull" } else { "pulled" }
  for outcome in synced.outcomes {
    count = outcome.workouts.with_noun("workout", "workouts")
    Console.print("{outcome.tracker.name}: {count} {pulled}")
    if outcome.failure is some(reason) {
      warn(system.unquoted_line("{outcome.tracker.name} isn't up to date: {reason}"))
    }
  }

  if is_dry_run {
    Console.print("sessions: {synced.at_start.sessions} -> {synced.at_end.sessions}")
    Console.print("minutes: {minutes(synced.at_start.seconds)} -> {minutes(synced.at_end.seconds)}")
  }
}

fn run_report(options: Options, unit: Unit) -> u8 {
  // A report calls no service and changes no file. It takes no lock, so it can't hold up a sync.
  claim never uses network
  claim never uses files except [files.read]

  time_zone = time_zones.find(options.time_zone) catch e {
    return exit_with(bad_setting, "unknown time zone {e.setting}")
  }

  logbook = read_logbook(options.folder.path(), options.max_heart_rate) catch e {
    return exit_with(folder_failed, system.unquoted_line("{e}"))
  }

  if logbook.set_aside_count() > 0 {
    set_aside = logbook.set_aside_count().with_noun("workout is", "workouts are")
    warn("{system.unquoted_line(set_aside)} set aside, and not in these figures")
  }

  request = Request {
    unit,
    time_zone,
    from: options.from?.day_number(),
    to: options.to?.day_number(),
  }

  report = Report.of(logbook, request)
  if options.csv {
    report_format.write_csv(report, line => Console.print(line))
  } else {
    report_format.write_table(report, line => Console.print(line))
  }

  0
}

// ## Standard error

fn warn(message: LogLine) { Log.line("{system.unquoted_line(program_name)}: {message}") }

fn exit_with(exit_code: u8, message: LogLine) -> u8 {
  warn(message)
  exit_code
}
