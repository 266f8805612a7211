// Pulling workouts and merging them, and what a sync does when a service fails.
import server/scenarios { Behavior, CommandResult, Peers, run_command, set_peer, set_peer_behavior }
import ./helpers {
  Feeds, heart_rate_sources, logged_zones, morning_zones, page_json, recorded, sessions,
  sync_command, with_busy_morning, with_feeds,
}

with scenarios, Peers = Feeds {}

test "a run and a gym session that overlap are logged as one" {
  with_busy_morning(() => {
    run = run_command(sync_command())
    expect run.exit_code == 0
      and run.stdout == "watch: 2 workouts pulled\nstrap: 2 workouts pulled\n"
    expect run.stderr == "strap: waiting until 2027-03-01T09:03:01.000Z\n"
    expect logged_zones() == morning_zones
  })
}

test "a rerun pulls only what's new, counts the last run's requests, and merges into old sessions" {
  with_busy_morning(() => {
    expect run_command(sync_command()).exit_code == 0
    Peers.strap.pages.push([recorded("late", "09:10:00", "09:30:00", "145", step: 1m)])

    expect run_command(sync_command()).stdout
      == "watch: 0 workouts pulled\nstrap: 1 workout pulled\n"
    expect Peers.watch.cursors == ["0", "1", "2"] and Peers.strap.cursors == ["0", "1", "2"]
    expect logged_zones()
      == [morning_zones[0], "30:00 = 10:00 0:00 20:00 0:00 0:00", morning_zones[2]]
  })
}

test "a workout that comes again is logged in its new version, by that run and by the next" {
  with_busy_morning(() => {
    expect run_command(sync_command()).exit_code == 0
    Peers.strap.pages.push([recorded("bike", "10:20:00", "10:30:00", "145", step: 1m)])

    for _ in 0..2 {
      expect run_command(sync_command()).exit_code == 0
      expect logged_zones()
        == [morning_zones[0], morning_zones[1], "10:00 = 0:00 0:00 10:00 0:00 0:00"]
    }
  })
}

test "of two workouts that read as often, the earlier is used, whichever is sent first" {
  is_reversed = each(false, true)
  with_feeds(() => {
    var sent = [
      recorded("b", "07:00:00", "08:00:00", "150"),
      recorded("a", "07:30:00", "08:30:00", "170"),
    ]
    if is_reversed { sent.reverse() }
    Peers.watch.pages = [copy sent[..]]
    expect run_command(sync_command()).exit_code == 0
    expect logged_zones() == ["90:00 = 0:00 0:00 60:00 30:00 0:00"]
    expect heart_rate_sources() == [
      "watch b 2027-01-05T07:00:00Z 2027-01-05T08:00:00Z",
      "watch a 2027-01-05T08:00:00Z 2027-01-05T08:30:00Z",
    ]
  })
}

// ## A service that fails

test "a service that's down doesn't keep the other's workouts out" {
  with_busy_morning(() => {
    set_peer("strap", :status(503))
    run = run_command(sync_command())
    expect run.exit_code == 1
      and run.stderr.ends_with(
        "workout-sync: strap isn't up to date: the peer responded with 503\n"
      )
    expect logged_zones() == ["30:00 = 24:00 6:00 0:00 0:00 0:00", morning_zones[1]]

    set_peer("strap", :ok)
    expect run_command(sync_command()).exit_code == 0 and logged_zones() == morning_zones
  })
}

test "a redirect and a page with null for its workouts are reported as what the services did" {
  with_busy_morning(() => {
    set_peer_behavior("watch", Behavior { response: :status(302), headers: [("location", "/new")] })
    set_peer_behavior("strap", Behavior {
      response: :status(200),
      body: `{"workouts": null, "has_more": false}`,
    })

    run = run_command(sync_command())
    expect run.exit_code == 1
      and run.stderr.lines() == [
        "workout-sync: watch isn't up to date: it answered with a redirect (302), which isn't followed",
        "workout-sync: strap isn't up to date: the response isn't the expected JSON: workouts is null",
      ]
  })
}

test "pages that go round in a circle are each pulled once, by every run" {
  with_feeds(() => {
    for (cursor, day, next) in [
      ("0", "2027-01-05", "p"),
      ("p", "2027-01-06", "q"),
      ("q", "2027-01-07", "p"),
    ] {
      hour = recorded(day, "{day}T07:00:00", "{day}T08:00:00", "150")
      Peers.watch.bodies[cursor] = page_json([hour], next, has_more: true)
    }

    for count in [3, 2] {
      expect run_command(sync_command()) == CommandResult {
        exit_code: 1,
        stdout: "watch: {count} workouts pulled\nstrap: 0 workouts pulled\n",
        stderr: "workout-sync: watch isn't up to date: its pages go round in a circle\n",
      }

      expect sessions().size == 3
    }

    expect Peers.watch.cursors == ["0", "p", "q", "p", "q"]
  })
}
