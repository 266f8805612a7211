// A sync that's interrupted, finds a damaged file, or meets another run.
import io
import json
import tasks
import server/scenarios {
  CommandResult, Peers, read_file, run_command, set_peer, start_command, wait, write_file,
}
import ./helpers {
  Feeds, either_kind, log_text, logged_zones, morning_zones, recorded, sync_command,
  with_busy_morning, with_feeds,
}

with scenarios, Peers = Feeds {}

// ## Interruptions

fn expect_positions_within_log() {
  log = read_file("data/log.json") else ""
  for (name, pages) in [("watch", copy Peers.watch.pages), ("strap", copy Peers.strap.pages)] {
    position = read_file("data/{name}/position.json") else continue
    passed = json.parse(position).at("cursor").text().to_int() else panic("it isn't a cursor")
    for sent in pages[..passed].flat_map(page => page) {
      expect log.contains(json.parse(sent).at("id").json())
    }
  }
}

// The fakes check their allowances at each request, in both runs. Jumps of the date have tests of
// their own, since the second run can't tell a date that was set ahead from time that has passed.
test "whatever fails, no position passes the log, and a rerun finishes the work" {
  set_time_limit(120s)
  with_busy_morning(() => {
    run = simulate(except: [:clock_jump], () => run_command(sync_command()))
    expect_positions_within_log()
    if run.exit_code == 0 { expect logged_zones() == morning_zones }

    expect run_command(sync_command()).exit_code == 0 and logged_zones() == morning_zones
  })
}

test "a run that's killed is picked up where it stopped" {
  with_busy_morning(() => {
    process = start_command(sync_command())
    wait(1m)
    process.signal(:kill)
    expect logged_zones() == morning_zones[..2]

    expect run_command(sync_command()).stdout
      == "watch: 0 workouts pulled\nstrap: 1 workout pulled\n"
    expect Peers.strap.cursors == ["0", "1"] and logged_zones() == morning_zones
  })
}

test "output that nobody is reading exits with 141, and the sync is saved" {
  with_feeds(() => {
    Peers.watch.pages = [[recorded("a", "07:00:00", "08:00:00", "150")]]
    for command in [sync_command(), "data --report day"] {
      process = start_command(command)
      process.close_output()
      expect process.wait_for_exit(1m) == 141
    }

    expect logged_zones() == ["60:00 = 0:00 0:00 60:00 0:00 0:00"]
    expect run_command(sync_command()).stdout.starts_with("watch: 0 workouts pulled\n")
  })
}

// ## Damaged files

test "a damaged file stops the run, and the log is left alone" {
  with_busy_morning(() => {
    expect run_command(sync_command()).exit_code == 0
    write_file("data/watch/position.json", "\{")
    expect run_command(sync_command()) == CommandResult {
      exit_code: 3,
      stderr: "workout-sync: data/watch/position.json is damaged, or is from a later version\n",
    }

    expect logged_zones() == morning_zones
  })
}

test "other files among the workouts are ignored, unless one is named like a workout" {
  with_feeds(() => {
    Peers.watch.pages = [[recorded("a", "07:00:00", "08:00:00", "150")]]
    expect run_command(sync_command()).exit_code == 0
    log = log_text()
    commands = [sync_command(), "data --report day"]

    for name in ["._a.workout", "notes.txt"] { write_file("data/watch/{name}", "junk") }
    for command in commands {
      expect run_command(command).exit_code == 0 and log_text() == log
    }

    io.rename("data/watch/._a.workout", "data/watch/a.workout")
    for command in commands {
      expect run_command(command) == CommandResult {
        exit_code: 3,
        stderr: "workout-sync: data/watch/a.workout is damaged, or is from a later version\n",
      }

      expect log_text() == log
    }
  })
}

// ## Two runs at once

test "of two runs at once, one does the work and the other is refused" {
  with_busy_morning(() => {
    runs = simulate(only: [], () => tasks.map_index(2, _ => run_command(sync_command())))
    expect runs.count(run => run.exit_code == 0) == 1
    expect runs.has(CommandResult {
      exit_code: 3,
      stderr: "workout-sync: another run is using the folder\n",
    })

    expect logged_zones() == morning_zones
  })
}

test "of a dry run and another run at once, one is refused and calls no service" {
  kinds = ["--dry-run", each(either_kind)]
  with_feeds(() => {
    set_peer("watch", :slow(10s))
    runs =
      simulate(only: [], () => tasks.map(kinds, kind => run_command("{sync_command()} {kind}")))
    expect runs.count(run => run.exit_code == 0) == 1
    expect runs.has(CommandResult {
      exit_code: 3,
      stderr: "workout-sync: another run is using the folder\n",
    })

    expect Peers.watch.heard.size == 1 and Peers.strap.heard.size == 1
  })
}
