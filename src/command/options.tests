// Mistakes in the options and the settings.
import server/scenarios { CommandResult, Peers, run_command }
import ./helpers { Feeds, sync_command, with_busy_morning, with_feeds }

with scenarios, Peers = Feeds {}

test "a mistake in an option or a setting is reported before anything is sent" {
  with_busy_morning(() => {
    expect run_command("data --watch-allowance 2 --strap-allowance 1/3m") == CommandResult {
      exit_code: 2,
      stderr: "workout-sync: --watch-allowance must be a number of requests and a time, such as 100/15m (see --help)\n",
    }

    expect run_command("data --watch-allowance 2/10m").exit_code == 2
    expect run_command(sync_command(max_bpm: 0)).exit_code == 2
    expect run_command("STRAP_URL= {sync_command()}")
      == CommandResult { exit_code: 2, stderr: "workout-sync: STRAP_URL: it isn't set\n" }
    expect Peers.watch.heard.is_empty() and Peers.strap.heard.is_empty()
  })
}

test "a mistake in a dry run's options exits with 2" {
  (command, message) = each(
    ("data --report day --dry-run", "--report takes no --dry-run"),
    ("{sync_command()} --dry-run --report day", "--report takes no allowance"),
    ("{sync_command()} --dry-run --csv", "--time-zone, --from, --to and --csv need --report"),
    ("data --dry-run", "--watch-allowance is needed"),
  )
  with_feeds(() => {
    expect run_command(command)
      == CommandResult { exit_code: 2, stderr: "workout-sync: {message} (see --help)\n" }
  })
}

test "a mistake in a report's options exits with 2" {
  (command, message) = each(
    ("data --report year", "--report has to be one of day, week, month (see --help)"),
    ("data --report day --time-zone Mars/Base", "unknown time zone Mars/Base"),
    ("TZ=Mars/Base data --report day", "unknown time zone Mars/Base"),
    (
      "data --report day --from 2027-02-30",
      "--from must be a date, such as 2026-01-02 (see --help)",
    ),
    ("data --report day --from 2027-01-05 --to 2027-01-04", "--from is after --to (see --help)"),
    ("data --report day --watch-allowance 5/1s", "--report takes no allowance (see --help)"),
    ("data --report day --strap-allowance 5/1s", "--report takes no allowance (see --help)"),
    ("data --strap-allowance 5/1s", "--watch-allowance is needed (see --help)"),
    ("data --watch-allowance 5/1s", "--strap-allowance is needed (see --help)"),
  )
  with_feeds(() => {
    expect run_command(command)
      == CommandResult { exit_code: 2, stderr: "workout-sync: {message}\n" }
  })
}

test "a sync takes none of a report's options" {
  option = each("--csv", "--time-zone UTC", "--from 2027-01-01", "--to 2027-01-01")
  with_feeds(() => {
    expect run_command("{sync_command()} {option}") == CommandResult {
      exit_code: 2,
      stderr: "workout-sync: --time-zone, --from, --to and --csv need --report (see --help)\n",
    }
  })
}
