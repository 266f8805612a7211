// These tests run the real main against two fake services, on a simulated machine.
import json
import tasks
import server/scenarios {
  Behavior, CommandResult, Peers, read_file, remove_file, run_command, set_peer, set_peer_behavior,
  start_command, wait, write_file,
}
import ./helpers {
  Feeds, asks_to_wait, logged_zones, morning_zones, readings_every, recorded, sync_command,
  with_busy_morning, workout,
}

with scenarios, Peers = Feeds {}

test "a run and a gym session that overlap are logged as one" {
  with_busy_morning(() => {
    run = run_command(sync_command())
    expect run.exit_code == 0
      and run.stdout == "watch: 2 workouts pulled\nstrap: 2 workouts pulled\n"
    expect run.stderr == "strap: waiting until 2027-03-01T09:03:01.000Z\n"
    expect logged_zones() == morning_zones
  })
}

test "a rerun pulls only what's new, counts the last run's requests, and merges into old sessions" {
  with_busy_morning(() => {
    expect run_command(sync_command()).exit_code == 0
    Peers.strap.pages.push([recorded("late", "09:10:00", "09:30:00", "145", step: 1m)])

    expect run_command(sync_command()).stdout
      == "watch: 0 workouts pulled\nstrap: 1 workout pulled\n"
    expect Peers.watch.cursors == ["0", "1", "2"] and Peers.strap.cursors == ["0", "1", "2"]
    expect logged_zones()
      == [morning_zones[0], "30:00 = 10:00 0:00 20:00 0:00 0:00", morning_zones[2]]
  })
}

test "a workout that comes again is logged in its new version, by that run and by the next" {
  with_busy_morning(() => {
    expect run_command(sync_command()).exit_code == 0
    Peers.strap.pages.push([recorded("bike", "10:20:00", "10:30:00", "145", step: 1m)])

    for _ in 0..2 {
      expect run_command(sync_command()).exit_code == 0
      expect logged_zones()
        == [morning_zones[0], morning_zones[1], "10:00 = 0:00 0:00 10:00 0:00 0:00"]
    }
  })
}

test "a service that's down doesn't keep the other's workouts out" {
  with_busy_morning(() => {
    set_peer("strap", :status(503))
    run = run_command(sync_command())
    expect run.exit_code == 1
      and run.stderr.ends_with(
        "workout-sync: strap isn't up to date: the peer responded with 503\n"
      )
    expect logged_zones() == ["30:00 = 24:00 6:00 0:00 0:00 0:00", morning_zones[1]]

    set_peer("strap", :ok)
    expect run_command(sync_command()).exit_code == 0 and logged_zones() == morning_zones
  })
}

test "a redirect and a page with null for its workouts are reported as what the services did" {
  with_busy_morning(() => {
    set_peer_behavior("watch", Behavior { response: :status(302), headers: [("location", "/new")] })
    set_peer_behavior("strap", Behavior {
      response: :status(200),
      body: `{"workouts": null, "has_more": false}`,
    })

    run = run_command(sync_command())
    expect run.exit_code == 1
      and run.stderr.lines() == [
        "workout-sync: watch isn't up to date: it answered with a redirect (302), which isn't followed",
        "workout-sync: strap isn't up to date: the response isn't the expected JSON: workouts is null",
      ]
  })
}

test "the whole log is written again, with the maximum heart rate of the latest run" {
  with_busy_morning(() => {
    expect run_command(sync_command()).exit_code == 0
    remove_file("data/log.json")
    expect run_command(sync_command(max_bpm: 180)).exit_code == 0
    expect logged_zones()
      == ["45:00 = 8:00 0:00 2:00 0:00 35:00", morning_zones[1], morning_zones[2]]
  })
}

test "a damaged file stops the run, and the log is left alone" {
  with_busy_morning(() => {
    expect run_command(sync_command()).exit_code == 0
    write_file("data/watch/position.json", "\{")
    expect run_command(sync_command()) == CommandResult {
      exit_code: 3,
      stderr: "workout-sync: data/watch/position.json is damaged, or is from a later version\n",
    }

    expect logged_zones() == morning_zones
  })
}

// ## A strap that slips off

fn sync_slipped_strap() {
  readings = readings_every(1s, "07:00:00", "07:05:00", "185")
    + readings_every(1s, "07:05:00", "08:00:00", "0")
  Peers.watch.pages = []
  Peers.strap.pages = [[workout("gym", "07:00:00", "08:00:00", readings)]]
  expect run_command(sync_command()).exit_code == 0
}

fn expect_slipped_strap_log() {
  expect logged_zones() == ["60:00 = 54:01 0:00 0:00 0:00 5:59"]

  log = json.parse(read_file("data/log.json") else panic("there's no log"))
  session = log.at("sessions").items().list()[0]
  expect session.at("unmeasured_minutes").text() == "54:01"
  expect session.at("heart_rate_from")
      .items()
      .map(span => "{span.at("service").text()} {span.at("start").text()} {span.at("end").text()}")
    == ["strap 2027-01-05T07:00:00Z 2027-01-05T07:05:59Z"]
}

test "the time after a strap loses contact is logged as unmeasured" {
  with_busy_morning(() => {
    sync_slipped_strap()
    expect_slipped_strap_log()
  })
}

// Before a reading could run out, the program saved the same workouts and positions, and this log.
const outdated_log = `
  {
    "max_heart_rate": 200,
    "sessions": [{
      "start": "2027-01-05T07:00:00Z",
      "end": "2027-01-05T08:00:00Z",
      "minutes": "60:00",
      "zone_minutes": ["0:00", "0:00", "0:00", "0:00", "60:00"],
      "zone_seconds": [0, 0, 0, 0, 3600],
      "unmeasured_minutes": "0:00",
      "workouts": [
        {"service": "strap", "id": "gym", "start": "2027-01-05T07:00:00Z", "end": "2027-01-05T08:00:00Z"}
      ],
      "heart_rate_from": [
        {"service": "strap", "id": "gym", "start": "2027-01-05T07:00:00Z", "end": "2027-01-05T08:00:00Z"}
      ]
    }],
    "workouts_without_length": []
  }
  `

test "a run with nothing new corrects an earlier session, without pulling it again" {
  with_busy_morning(() => {
    sync_slipped_strap()
    write_file("data/log.json", outdated_log)

    run = run_command(sync_command())
    expect run.exit_code == 0
      and run.stdout == "watch: 0 workouts pulled\nstrap: 0 workouts pulled\n"
    expect Peers.strap.cursors == ["0", "1"]
    expect Peers.watch.cursors == ["0", "0"]
    expect_slipped_strap_log()
  })
}

test "a run corrects an earlier session even if neither service answers" {
  with_busy_morning(() => {
    sync_slipped_strap()
    write_file("data/log.json", outdated_log)

    for name in ["watch", "strap"] { set_peer(name, :status(503)) }
    expect run_command(sync_command()).exit_code == 1
    expect_slipped_strap_log()
  })
}

test "whatever the services do, a run begins by making the log true to the saved workouts" {
  behavior = each(
    Behavior {},
    Behavior { response: :status(401) },
    Behavior { response: :status(503) },
    Behavior { response: :slow(50s) },
    asks_to_wait("7200"),
  )
  is_log_missing = each(true, false)
  is_allowance_used_up = each(true, false)
  with_busy_morning(() => {
    expect run_command(sync_command(max_bpm: 180)).exit_code == 0
    if is_log_missing { remove_file("data/log.json") }
    if not is_allowance_used_up { wait(1h) }

    for name in ["watch", "strap"] {
      set_peer_behavior(name, behavior, optional: is_allowance_used_up)
    }

    process = start_command(sync_command())
    wait(10s)
    process.signal(:kill)
    expect logged_zones() == morning_zones
  })
}

test "a first run that gets no page writes no log" {
  with_busy_morning(() => {
    for name in ["watch", "strap"] { set_peer(name, :status(503)) }
    expect run_command(sync_command()).exit_code == 1 and read_file("data/log.json") is none
  })
}

// ## Interruptions and faults

fn expect_positions_within_log() {
  log = read_file("data/log.json") else ""
  for (name, pages) in [("watch", copy Peers.watch.pages), ("strap", copy Peers.strap.pages)] {
    position = read_file("data/{name}/position.json") else continue
    passed = json.parse(position).at("cursor").text().to_int() else panic("it isn't a cursor")
    for sent in pages[..passed].flat_map(page => page) {
      expect log.contains(json.parse(sent).at("id").json())
    }
  }
}

// The fakes check their allowances at each request, in both runs. Jumps of the date have tests of
// their own, since the second run can't tell a date that was set ahead from time that has passed.
test "whatever fails, no position passes the log, and a rerun finishes the work" {
  set_time_limit(120s)
  with_busy_morning(() => {
    run = simulate(except: [:clock_jump], () => run_command(sync_command()))
    expect_positions_within_log()
    if run.exit_code == 0 { expect logged_zones() == morning_zones }

    expect run_command(sync_command()).exit_code == 0 and logged_zones() == morning_zones
  })
}

test "a run that's killed is picked up where it stopped" {
  with_busy_morning(() => {
    process = start_command(sync_command())
    wait(1m)
    process.signal(:kill)
    expect logged_zones() == morning_zones[..2]

    expect run_command(sync_command()).stdout
      == "watch: 0 workouts pulled\nstrap: 1 workout pulled\n"
    expect Peers.strap.cursors == ["0", "1"] and logged_zones() == morning_zones
  })
}

test "of two runs at once, one does the work and the other is refused" {
  with_busy_morning(() => {
    runs = simulate(only: [], () => tasks.map_index(2, _ => run_command(sync_command())))
    expect runs.count(run => run.exit_code == 0) == 1
    expect runs.has(CommandResult {
      exit_code: 3,
      stderr: "workout-sync: another run is using the folder\n",
    })

    expect logged_zones() == morning_zones
  })
}
