// These tests run the real main on workouts that can't be read or can't be true.
import json
import server/scenarios { Peers, run_command }
import ./feeds { Feeds, at, log_text, reading, sessions, set_aside, steady, workout }
import ./main

with scenarios, Peers = Feeds {}

const command = "data --watch-allowance 100/1s --strap-allowance 100/1s --max-heart-rate 200"

fn with_feeds(story: fn()) {
  scenarios.run(
    main.main,
    autostart: false,
    settings: feeds.settings().map(line => line[..]),
    story,
  )
}

// ## Workouts that can't be read

test "a heart rate with a fraction is rounded down, and a negative one is ignored" {
  with_feeds(() => {
    readings = [reading(at("07:00:00"), "139.5"), reading(at("07:00:30"), "-1")]
    Peers.watch.pages = [[workout("a", "07:00:00", "07:01:00", readings)]]
    expect run_command(command).exit_code == 0
    expect sessions() == ["watch a: 0:00 1:00 0:00 0:00 0:00, 0:00 unmeasured"]
  })
}

const endless = `{"id": "x", "start": "2027-01-05T07:00:00Z", "end": null}`

test "a workout with no end is set aside and reported once, and the rest of its page is used" {
  with_feeds(() => {
    Peers.watch.pages = [[endless, steady("b", "09:00:00", "09:30:00", "130")]]
    run = run_command(command)
    expect run.exit_code == 0
      and run.stdout == "watch: 2 workouts pulled\nstrap: 0 workouts pulled\n"
    expect run.stderr == "watch: workout x is set aside as unreadable: end is null\n"
    expect sessions() == ["watch b: 0:00 30:00 0:00 0:00 0:00, 0:00 unmeasured"]
    log = log_text()
    expect json.parse(log).at("workouts_set_aside").json()
      == `[{"service":"watch","id":"x","reason":"unreadable"}]`

    rerun = run_command(command)
    expect rerun.exit_code == 0 and rerun.stderr == "" and log_text() == log
    expect Peers.watch.cursors == ["0", "1"]
  })
}

test "a workout's latest version replaces the old one, whichever of them is unreadable" {
  with_feeds(() => {
    Peers.watch.pages = [[endless, steady("b", "09:00:00", "09:30:00", "130")]]
    expect run_command(command).exit_code == 0

    Peers.watch.pages.push([
      steady("x", "07:00:00", "07:10:00", "150"),
      steady("b", "09:00:00", "09:30:00", `"high"`),
    ])
    for _ in 0..2 {
      expect run_command(command).exit_code == 0
      expect sessions() == ["watch x: 0:00 0:00 10:00 0:00 0:00, 0:00 unmeasured"]
      expect set_aside() == ["watch b: unreadable"]
    }
  })
}

test "a workout with no id stops its service at that page" {
  with_feeds(() => {
    nameless = `{"start": "2027-01-05T07:00:00Z", "end": "2027-01-05T07:30:00Z"}`
    Peers.watch.pages = [[workout("a", "09:00:00", "09:30:00"), nameless]]
    for _ in 0..2 {
      run = run_command(command)
      expect run.exit_code == 1 and run.stderr.contains("workouts[1].id: ")
    }

    expect Peers.watch.cursors == ["0", "0"]
  })
}
