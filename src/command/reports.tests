// Reports on a folder that has been synced.
import io
import tasks
import server/scenarios {
  Behavior, CommandResult, Peers, main_host, run_command, set_peer_behavior, start_command, wait,
  write_file,
}
import ./helpers {
  Feeds, asks_to_wait, readings_every, recorded, snapshot, sync_command, with_feeds, workout,
}

with scenarios, Peers = Feeds {}

const no_services = "WATCH_URL= WATCH_TOKEN= STRAP_URL= STRAP_TOKEN="

fn report(options: Str) -> CommandResult { run_command("{no_services} data --report {options}") }

fn printed(lines: [Str]) -> CommandResult { CommandResult { stdout: lines.join("\n") + "\n" } }

fn csv(unit: Str, rows: [Str]) -> CommandResult {
  headings = "{unit},sessions,seconds,zone_1,zone_2,zone_3,zone_4,zone_5,unmeasured"
  CommandResult { stdout: "{headings}\n{rows.join("\n")}\n" }
}

fn sync_four_workouts() {
  (sunday, monday) = ("2027-01-03T23:40:00", "2027-01-04T00:20:00")
  Peers.watch.pages = [
    [
      recorded("b", "2026-12-30T07:00:00", "2026-12-30T08:00:00", "150"),
      workout("c", sunday, monday, readings_every(5s, sunday, "2027-01-04T00:10:00", "130")),
      recorded("a", "2027-01-04T07:00:00", "2027-01-04T07:30:00", "130"),
    ],
  ]

  (start, end) = ("2026-12-30T07:30:00", "2026-12-30T08:10:00")
  Peers.strap.pages = [[workout("s", start, end, readings_every(1s, start, end, "170"))]]
  expect run_command(sync_command()).exit_code == 0
}

fn weekly_table() -> CommandResult {
  printed([
    "week        sessions  minutes  zone_1  zone_2  zone_3  zone_4  zone_5  unmeasured",
    "2026-12-28         2    90:00    0:00   20:00   30:00   40:00    0:00        0:00",
    "2027-01-04         1    50:00    9:05   40:55    0:00    0:00    0:00        9:05",
    "total              3   140:00    9:05   60:55   30:00   40:00    0:00        9:05",
  ])
}

test "a table has a row for each week, and a total" {
  with_feeds(() => {
    sync_four_workouts()
    expect report("week") == weekly_table()
  })
}

test "a range has a row for a rest day, and cuts a session at its end" {
  with_feeds(() => {
    sync_four_workouts()
    expect report("day --from 2027-01-02 --to 2027-01-03 --csv")
      == csv("day", ["2027-01-02,0,0,0,0,0,0,0,0", "2027-01-03,1,1200,0,1200,0,0,0,0"])
  })
}

test "Sunday evening in New York is in that week, by the option or by TZ" {
  with_feeds(() => {
    sync_four_workouts()
    expected = csv("week", [
      "2026-12-28,2,6600,545,1855,1800,2400,0,545", "2027-01-04,1,1800,0,1800,0,0,0,0",
    ])
    expect report("week --time-zone America/New_York --csv") == expected
    expect run_command("TZ=America/New_York data --report week --csv") == expected
    expect run_command("TZ=Mars/Base data --report week --time-zone America/New_York --csv")
      == expected
  })
}

test "another maximum is for that report alone, which changes no file and calls no service" {
  with_feeds(() => {
    sync_four_workouts()
    before = snapshot()
    expect run_command(
      "data --report month --from 2027-01-04 --to 2027-02-01 --max-heart-rate 180 --csv"
    ) == csv("month", ["2027-01,1,3000,545,0,2455,0,0,545", "2027-02,0,0,0,0,0,0,0,0"])
    expect snapshot() == before and report("week") == weekly_table()
    expect Peers.watch.heard.size == 1 and Peers.strap.heard.size == 1
  })
}

test "a sync's maximum still defaults to 190, and a report then goes by that" {
  with_feeds(() => {
    readings = readings_every(5s, "07:00:00", "07:01:00", "113")
      + readings_every(5s, "07:01:00", "07:03:00", "114")
    Peers.watch.pages = [[workout("w", "07:00:00", "07:03:00", readings)]]
    expect run_command(sync_command(max_bpm: none)).exit_code == 0
    expect report("day --csv") == csv("day", ["2027-01-05,1,180,60,120,0,0,0,0"])
  })
}

test "a split at midnight doesn't change which tracker is used" {
  with_feeds(() => {
    (start, midnight, end) = ("2027-01-04T23:50:00", "00:00:00", "00:10:00")
    strap = readings_every(1s, start, midnight, "170") + readings_every(30s, midnight, end, "170")
    Peers.watch.pages = [[workout("w", start, end, readings_every(2s, start, end, "130"))]]
    Peers.strap.pages = [[workout("s", start, end, strap)]]
    expect run_command(sync_command()).exit_code == 0
    expect report("day --csv")
      == csv("day", ["2027-01-04,1,600,0,0,0,600,0,0", "2027-01-05,0,600,0,0,0,600,0,0"])
  })
}

test "the day on which the clocks go back has 25 hours" {
  with_feeds(() => {
    Peers.watch.pages = [[workout("w", "2026-10-24T22:30:00", "2026-10-26T00:30:00")]]
    expect run_command(sync_command()).exit_code == 0
    expect report("day --time-zone Europe/London --csv") == csv("day", [
      "2026-10-24,1,1800,1800,0,0,0,0,1800",
      "2026-10-25,0,90000,90000,0,0,0,0,90000",
      "2026-10-26,0,1800,1800,0,0,0,0,1800",
    ])
  })
}

test "the end of a leap day splits a session by the time zone, whose name is case-sensitive" {
  with_feeds(() => {
    Peers.watch.pages = [[recorded("a", "2028-02-29T23:30:00", "2028-03-01T00:30:00", "150")]]
    expect run_command(sync_command()).exit_code == 0
    expect report("month --csv --time-zone UTC")
      == csv("month", ["2028-02,1,1800,0,0,1800,0,0,0", "2028-03,0,1800,0,0,1800,0,0,0"])
    expect report("month --csv --time-zone Asia/Kathmandu")
      == csv("month", ["2028-03,1,3600,0,0,3600,0,0,0"])
    expect report("month --csv --time-zone asia/kathmandu")
      == CommandResult { exit_code: 2, stderr: "workout-sync: unknown time zone asia/kathmandu\n" }
  })
}

test "a report doesn't wait for a sync, and says how many workouts are set aside" {
  with_feeds(() => {
    sync_four_workouts()
    Peers.strap.pages.push([workout("long", "1970-01-01T00:00:00", "07:10:00")])
    expect run_command(sync_command()).exit_code == 0

    for name in ["watch", "strap"] { set_peer_behavior(name, asks_to_wait("3600")) }

    process = start_command(sync_command())
    wait(1m)
    began = Clock.monotonic()
    expect report("week") == CommandResult {
      ..weekly_table(),
      stderr: "workout-sync: 1 workout is set aside, and not in these figures\n",
    }

    expect Clock.monotonic() - began < 1s and process.exit_code() is none

    for name in ["watch", "strap"] { set_peer_behavior(name, Behavior {}) }
    expect process.wait_for_exit(2h) == 0
  })
}

test "a folder that doesn't exist exits with 3, and isn't made" {
  with_feeds(() => {
    expect not io.exists("absent")
    expect run_command("absent --report day") == CommandResult {
      exit_code: 3,
      stderr: "workout-sync: there's no log in absent, so sync it first\n",
    }

    expect not io.exists("absent")
  })
}

// ## Damage, faults and a sync at the same time

test "a damaged log or workout exits with 3, and nothing else in the folder is needed" {
  path = each("data/log.json", "data/watch/a.workout")
  with_feeds(() => {
    sync_four_workouts()
    for unneeded in ["data/watch/position.json", "data/strap-requests.json"] {
      write_file(unneeded, "?")
    }

    expect report("week") == weekly_table()

    write_file(path, "?")
    expect report("week") == CommandResult {
      exit_code: 3,
      stderr: "workout-sync: {path} is damaged, or is from a later version\n",
    }
  })
}

// The watch's `a` is a minute long, and the strap's `b` is two.
fn sync_short_workouts() {
  Peers.watch.pages = [[recorded("a", "07:00:00", "07:01:00", "130")]]
  Peers.strap.pages = [[recorded("b", "08:00:00", "08:02:00", "150")]]
  expect run_command(sync_command()).exit_code == 0
}

test "a workout that can't be read is never left out in silence" {
  with_feeds(() => {
    sync_short_workouts()
    path = each(
      snapshot().files.keys().filter(name => name.ends_with(".workout"))
        + ["data/strap", "data/log.json"]
    )
    main_host().edit_disk(disk => disk.denied = [path])
    run = report("day")
    expect run.exit_code == 3 and run.stdout == "" and run.stderr.contains(path)
  })
}

test "reports beside a sync have each workout in its logged version or a later one, and don't disturb it" {
  set_time_limit(120s)
  with_feeds(() => {
    sync_short_workouts()
    Peers.watch.pages.push([recorded("a", "07:00:00", "07:04:00", "130")])
    Peers.watch.pages.push([recorded("c", "09:00:00", "09:08:00", "170")])
    before = csv("day", ["2027-01-05,2,180,0,60,120,0,0,0"])
    between = csv("day", ["2027-01-05,2,360,0,240,120,0,0,0"])
    after = csv("day", ["2027-01-05,3,840,0,240,120,480,0,0"])

    simulate(only: [], () => {
      _ = tasks.map_index(3, task => {
        if task == 0 {
          expect run_command(sync_command()).exit_code == 0
        } else {
          for _ in 0..4 { expect [before, between, after].has(report("day --csv")) }
        }
      })
    })

    expect report("day --csv") == after
  })
}
