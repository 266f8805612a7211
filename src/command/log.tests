// What the log says, and that each sync makes it afresh from the saved workouts.
import json
import server/scenarios {
  Behavior, Peers, read_file, remove_file, run_command, set_peer, set_peer_behavior, start_command,
  wait, write_file,
}
import ./helpers {
  Feeds, asks_to_wait, heart_rate_sources, logged_zones, morning_zones, readings_every,
  sync_command, with_busy_morning, workout,
}

with scenarios, Peers = Feeds {}

// ## A strap that slips off

fn sync_slipped_strap() {
  readings = readings_every(1s, "07:00:00", "07:05:00", "185")
    + readings_every(1s, "07:05:00", "08:00:00", "0")
  Peers.watch.pages = []
  Peers.strap.pages = [[workout("gym", "07:00:00", "08:00:00", readings)]]
  expect run_command(sync_command()).exit_code == 0
}

fn expect_slipped_strap_log() {
  expect logged_zones() == ["60:00 = 54:01 0:00 0:00 0:00 5:59"]

  log = json.parse(read_file("data/log.json") else panic("there's no log"))
  session = log.at("sessions").items().list()[0]
  expect session.at("unmeasured_minutes").text() == "54:01"
  expect heart_rate_sources() == ["strap gym 2027-01-05T07:00:00Z 2027-01-05T07:05:59Z"]
}

test "the time after a strap loses contact is logged as unmeasured" {
  with_busy_morning(() => {
    sync_slipped_strap()
    expect_slipped_strap_log()
  })
}

// ## Making the log afresh

test "the whole log is written again, with the maximum heart rate of the latest run" {
  with_busy_morning(() => {
    expect run_command(sync_command()).exit_code == 0
    remove_file("data/log.json")
    expect run_command(sync_command(max_bpm: 180)).exit_code == 0
    expect logged_zones()
      == ["45:00 = 8:00 0:00 2:00 0:00 35:00", morning_zones[1], morning_zones[2]]
  })
}

// Before a reading could run out, the program saved the same workouts and positions, and this log.
const outdated_log = `
  {
    "max_heart_rate": 200,
    "sessions": [{
      "start": "2027-01-05T07:00:00Z",
      "end": "2027-01-05T08:00:00Z",
      "minutes": "60:00",
      "zone_minutes": ["0:00", "0:00", "0:00", "0:00", "60:00"],
      "zone_seconds": [0, 0, 0, 0, 3600],
      "unmeasured_minutes": "0:00",
      "workouts": [
        {"service": "strap", "id": "gym", "start": "2027-01-05T07:00:00Z", "end": "2027-01-05T08:00:00Z"}
      ],
      "heart_rate_from": [
        {"service": "strap", "id": "gym", "start": "2027-01-05T07:00:00Z", "end": "2027-01-05T08:00:00Z"}
      ]
    }],
    "workouts_without_length": []
  }
  `

test "a run with nothing new corrects an earlier session, without pulling it again" {
  with_busy_morning(() => {
    sync_slipped_strap()
    write_file("data/log.json", outdated_log)

    run = run_command(sync_command())
    expect run.exit_code == 0
      and run.stdout == "watch: 0 workouts pulled\nstrap: 0 workouts pulled\n"
    expect Peers.strap.cursors == ["0", "1"]
    expect Peers.watch.cursors == ["0", "0"]
    expect_slipped_strap_log()
  })
}

test "a run corrects an earlier session even if neither service answers" {
  with_busy_morning(() => {
    sync_slipped_strap()
    write_file("data/log.json", outdated_log)

    for name in ["watch", "strap"] { set_peer(name, :status(503)) }
    expect run_command(sync_command()).exit_code == 1
    expect_slipped_strap_log()
  })
}

test "whatever the services do, a run begins by making the log true to the saved workouts" {
  behavior = each(
    Behavior {},
    Behavior { response: :status(401) },
    Behavior { response: :status(503) },
    Behavior { response: :slow(50s) },
    asks_to_wait("7200"),
  )
  is_log_missing = each(true, false)
  is_allowance_used_up = each(true, false)
  with_busy_morning(() => {
    expect run_command(sync_command(max_bpm: 180)).exit_code == 0
    if is_log_missing { remove_file("data/log.json") }
    if not is_allowance_used_up { wait(1h) }

    for name in ["watch", "strap"] {
      set_peer_behavior(name, behavior, optional: is_allowance_used_up)
    }

    process = start_command(sync_command())
    wait(10s)
    process.signal(:kill)
    expect logged_zones() == morning_zones
  })
}

test "a first run that gets no page writes no log" {
  with_busy_morning(() => {
    for name in ["watch", "strap"] { set_peer(name, :status(503)) }
    expect run_command(sync_command()).exit_code == 1 and read_file("data/log.json") is none
  })
}
