// What a dry run prints, and that it keeps nothing.
import io
import server/scenarios {
  CommandResult, Peers, read_file, run_command, set_peer, start_command, wait, write_file,
}
import /src/workout as workouts { Tracker }
import ./helpers {
  Feeds, log_text, recorded, sessions, set_aside, snapshot, sync_command, with_feeds, workout,
}

with scenarios, Peers = Feeds {}

// Checks that the run changes no file but the records of requests.
fn dry_run(options: Str = "") -> CommandResult {
  before = snapshot().without_ledgers()
  run = run_command("{sync_command(max_bpm: none)} --dry-run {options}")
  expect snapshot().without_ledgers() == before
  run
}

fn printed(watch: Str, strap: Str, session_counts: Str, minutes: Str) -> CommandResult {
  lines = [
    "watch: {watch} to pull",
    "strap: {strap} to pull",
    "sessions: {session_counts}",
    "minutes: {minutes}",
  ]
  CommandResult { stdout: lines.join("\n") + "\n" }
}

fn sync_for_real() { expect run_command(sync_command()).exit_code == 0 }

// Returns the number of sessions and their minutes, from a report's total.
fn reported_total() -> (Text, Text) {
  table = run_command("data --report day").stdout
  [.., total] = table.lines() else panic("there's no report")
  cells = total.words().list()
  (cells[1], cells[2])
}

fn sync_morning_workout() {
  Peers.watch.pages = [[recorded("a", "07:00:00", "08:00:00", "150")]]
  sync_for_real()
}

fn offer_two_workouts() {
  Peers.watch.pages.push([recorded("b", "18:00:00", "18:30:00", "150")])
  Peers.strap.pages.push([recorded("s", "07:30:00", "08:10:00", "150")])
}

fn two_workouts_printed() -> CommandResult {
  printed("1 workout", "1 workout", "1 -> 2", "60:00 -> 100:00")
}

test "a dry run shows what's new, as often as it's run, and a sync then pulls that" {
  with_feeds(() => {
    sync_morning_workout()
    offer_two_workouts()
    for _ in 0..2 { expect dry_run() == two_workouts_printed() }

    expect run_command(sync_command())
      == CommandResult { stdout: "watch: 1 workout pulled\nstrap: 1 workout pulled\n" }
    expect sessions() == [
      "watch a, strap s: 0:00 0:00 70:00 0:00 0:00, 0:00 unmeasured",
      "watch b: 0:00 0:00 30:00 0:00 0:00, 0:00 unmeasured",
    ]
  })
}

test "another maximum heart rate changes nothing" {
  with_feeds(() => {
    sync_morning_workout()
    expect dry_run("--max-heart-rate 180")
      == printed("0 workouts", "0 workouts", "1 -> 1", "60:00 -> 60:00")
    expect log_text().contains(`"max_heart_rate": 200`)
  })
}

test "a shorter version of a workout is counted, and the old one is kept" {
  with_feeds(() => {
    sync_morning_workout()
    Peers.watch.pages.push([recorded("a", "07:00:00", "07:45:30", "150")])
    expect dry_run() == printed("1 workout", "0 workouts", "1 -> 1", "60:00 -> 45:30")
    expect reported_total() == ("1", "60:00")
  })
}

test "a workout that joins two sessions leaves one" {
  with_feeds(() => {
    sync_morning_workout()
    Peers.watch.pages.push([recorded("c", "08:10:00", "08:40:00", "150")])
    sync_for_real()
    Peers.strap.pages = [[recorded("t", "07:50:00", "08:20:00", "150")]]
    expect dry_run() == printed("0 workouts", "1 workout", "2 -> 1", "90:00 -> 100:00")
  })
}

test "before the first sync, a dry run fetches every page and writes no log" {
  with_feeds(() => {
    for day in 5..=9 {
      Peers.watch.pages.push([
        recorded("w{day}", "2027-01-0{day}T07:00:00", "2027-01-0{day}T07:10:00", "150"),
      ])
    }

    expect dry_run() == printed("5 workouts", "0 workouts", "0 -> 5", "0:00 -> 50:00")
    expect read_file("data/log.json") is none and run_command("data --report day").exit_code == 3
  })
}

test "a workout that would be set aside is counted and reported, but isn't listed" {
  with_feeds(() => {
    sync_morning_workout()
    Peers.strap.pages = [[recorded("long", "07:00:00", "2027-01-13T07:00:00", "150")]]
    expect dry_run() == CommandResult {
      ..printed("0 workouts", "1 workout", "1 -> 1", "60:00 -> 60:00"),
      stderr: "strap: workout long is set aside as too_long: it lasts more than 7 days\n",
    }

    expect set_aside().is_empty()
  })
}

test "if a service fails, the lines count what came before that" {
  with_feeds(() => {
    sync_morning_workout()
    offer_two_workouts()
    Peers.watch.pages.push([workout("unseen", "20:00:00", "21:00:00")])
    Peers.watch.refused_page = 2
    expect dry_run() == CommandResult {
      ..two_workouts_printed(),
      exit_code: 1,
      stderr: "workout-sync: watch isn't up to date: the peer refused it: 401\n",
    }
  })
}

test "a report during a dry run has none of what that has fetched" {
  with_feeds(() => {
    sync_morning_workout()
    offer_two_workouts()
    set_peer("strap", :slow(50s))
    process = start_command("{sync_command()} --dry-run")
    wait(10s)
    expect Peers.watch.cursors == ["0", "1"]
    expect reported_total() == ("1", "60:00") and process.exit_code() is none
    expect process.wait_for_exit(1m) == 0
  })
}

// ## Damage and faults

test "after a service's folder is deleted, a report and a dry run go by the saved workouts" {
  with_feeds(() => {
    sync_morning_workout()
    offer_two_workouts()
    sync_for_real()
    io.remove_tree("data/strap")

    expect run_command("data --report day").exit_code == 0 and reported_total() == ("2", "90:00")
    expect dry_run() == printed("0 workouts", "1 workout", "2 -> 2", "90:00 -> 100:00")
  })
}

test "a dry run doesn't need the log, and doesn't mend it" {
  is_missing = each(true, false)
  with_feeds(() => {
    sync_morning_workout()
    offer_two_workouts()
    if is_missing { io.remove("data/log.json") } else { write_file("data/log.json", "?") }
    expect dry_run() == two_workouts_printed()
  })
}

test "a damaged file stops a dry run as it does a sync" {
  path = each("data/watch/a.workout", "data/watch/position.json", "data/strap-requests.json")
  with_feeds(() => {
    sync_morning_workout()
    write_file(path, "?")
    run = dry_run()
    expect run.exit_code == 3 and run == run_command(sync_command())
  })
}

test "whatever fails, a dry run keeps nothing, and a sync still pulls it all" {
  set_time_limit(120s)
  with_feeds(() => {
    Peers.watch.pages = [[workout("a", "07:00:00", "08:00:00")]]
    sync_for_real()
    Peers.watch.pages.push([workout("b", "18:00:00", "18:30:00")])
    Peers.strap.pages.push([workout("s", "07:30:00", "08:10:00")])

    before = snapshot().without_ledgers()
    run = simulate(() => run_command("{sync_command()} --dry-run"))
    expect snapshot().without_ledgers() == before
    if run.exit_code == 0 { expect run.stdout == two_workouts_printed().stdout }

    expect run_command(sync_command()).stdout
      == "watch: 1 workout pulled\nstrap: 1 workout pulled\n"
    expect reported_total() == ("2", "100:00")
  })
}

// ## Compared with a sync

// Ids are few and times are in whole hours, so that workouts often overlap, touch and come again.
type Id = a | b | c
type Hour = Int where 0 <= it <= 9
type Sent = timed(Id, start: Hour, end: Hour) | too_long(Id) | unreadable(Id) | nameless

fn Sent.json(self) -> Text {
  match self {
    :timed(id, start, end) => workout(id.name, "0{start}:00:00", "0{end}:00:00")
    :too_long(id) => workout(id.name, "1970-01-01T00:00:00", "07:00:00")
    :unreadable(id) => "\{\"id\": \"{id.name}\"\}"
    :nameless => "\{\}"
  }
}

data Offer { tracker: Tracker, sent: Sent, starts_page: Bool }

fn offer(offers: [Offer]) {
  for tracker in Tracker.all {
    var pages: List<List<Text>> = [[]]
    for offered in offers.filter(offered => offered.tracker == tracker) {
      if offered.starts_page { pages.push([]) }
      pages[pages.size - 1].push(offered.sent.json())
    }

    if tracker is :watch { Peers.watch.pages += pages } else { Peers.strap.pages += pages }
  }
}

test "a dry run's figures, messages and exit code are those of the sync that follows it" (
  earlier: List<Offer>,
  later: List<Offer>,
) {
  with_feeds(() => {
    // An earlier page that can't be read would hold its service back from all the later ones.
    offer(earlier.filter(offered => offered.sent is not :nameless))
    sync_for_real()
    (sessions_before, minutes_before) = reported_total()

    offer(later)
    foreseen = dry_run()
    real = run_command(sync_command())
    (sessions_after, minutes_after) = reported_total()

    expect foreseen.stdout
      == real.stdout.replace("pulled", "to pull")
        + "sessions: {sessions_before} -> {sessions_after}\n"
        + "minutes: {minutes_before} -> {minutes_after}\n"
    expect foreseen.exit_code == real.exit_code

    // The services are pulled side by side, so either one's messages may come first.
    expect foreseen.stderr.lines().sorted() == real.stderr.lines().sorted()
  })
}
