// Allowances and waits, over several runs. The fake services check the allowance in every test.
import server/scenarios {
  Behavior, Peers, move_clock, run_command, set_peer, set_peer_behavior, start_command, wait,
}
import ./helpers {
  Feeds, Quota, asks_to_wait, either_kind, logged_zones, morning_zones, recorded, sync_command,
  with_busy_morning, with_feeds,
}

with scenarios, Peers = Feeds {}

// ## From one run to the next

test "syncs and dry runs count each other's requests" {
  (first, second) = (each(either_kind), each(either_kind))
  with_feeds(() => {
    Peers.watch.allowance = Quota { requests: 1, window: 10m }
    for kind in [first, second] { expect run_command("{sync_command()} {kind}").exit_code == 0 }

    [earlier, later] = Peers.watch.heard else panic("each run makes one request")
    expect 10m <= later - earlier < 10m + 1s
  })
}

test "a wait that was asked of a killed run is obeyed by the next" {
  with_busy_morning(() => {
    began = Clock.monotonic()
    set_peer_behavior("watch", asks_to_wait("7200"))

    process = start_command(sync_command())
    wait(1m)
    process.signal(:kill)

    set_peer_behavior("watch", Behavior {})
    expect run_command(sync_command()).exit_code == 0 and logged_zones() == morning_zones
    expect Peers.watch.heard.all(at => at >= began + 2h)
  })
}

test "syncs and dry runs obey a wait that was asked of each other, even after a kill" {
  (first, second) = (each(either_kind), each(either_kind))
  with_feeds(() => {
    began = Clock.monotonic()
    set_peer_behavior("watch", asks_to_wait("7200"))

    process = start_command("{sync_command()} {first}")
    wait(1m)
    process.signal(:kill)

    set_peer_behavior("watch", Behavior {})
    run = run_command("{sync_command()} {second}")
    expect run.exit_code == 0 and run.stderr.starts_with("watch: waiting until ")
    expect Peers.watch.heard.size == 1 and Peers.watch.heard[0] >= began + 2h
  })
}

test "a wait of decades holds up only its own service, in each run" {
  with_busy_morning(() => {
    set_peer_behavior("watch", asks_to_wait("9".repeat(30)))

    for _ in 0..2 {
      process = start_command(sync_command())
      wait(1h)
      expect process.stderr().contains("watch: waiting until 2058")
      process.signal(:kill)
      set_peer_behavior("watch", Behavior {})
    }

    expect Peers.watch.heard.is_empty() and logged_zones().size == 2
  })
}

// ## An allowance that changes

fn sync_at(requests: Int, window: Duration) {
  Peers.watch.allowance = Quota { requests, window }
  expect run_command(sync_command()).exit_code == 0
}

test "a run with a longer window counts the requests that were sent under a shorter one" {
  with_feeds(() => {
    Peers.watch.pages = [[], [], []]
    sync_at(1, 1s)
    sync_at(3, 8s)
    heard = Peers.watch.heard
    expect heard.size == 4 and 8s <= heard[3] - heard[0] < 9s
  })
}

table Span      | length: Duration {
  instant       | 1ms
  second        | 1s
  minute        | 1m
  hour          | 1h
  most_of_a_day | 23h
  day           | 24h
}

// A run starts after `idle`, and makes one request.
data Rerun { idle: Span, requests: Int where 1 <= it <= 3, window: Span }

test "however the allowance changes, each request goes just when its own has room" (
  reruns: List<Rerun>,
) {
  with_feeds(() => {
    for rerun in reruns {
      wait(rerun.idle.length)
      earlier = copy Peers.watch.heard
      var due = Clock.monotonic()
      if earlier.get(earlier.size - rerun.requests) is some(blocking) {
        due = max(due, blocking + rerun.window.length)
      }

      Peers.watch.allowance = Quota { requests: rerun.requests, window: rerun.window.length }
      process = start_command(sync_command())
      expect process.wait_for_exit(25h) == 0
      expect Peers.watch.heard.size == earlier.size + 1
      expect due <= Peers.watch.heard[earlier.size] < due + 1s
    }
  })
}

// ## A date that jumps

test "however the date jumps, a run keeps to the allowances and finishes" {
  with_busy_morning(() => {
    expect simulate(only: [:clock_jump], () => run_command(sync_command())).exit_code == 0
    expect logged_zones() == morning_zones
  })
}

test "a date that jumps ahead during a run doesn't free the allowance" {
  with_busy_morning(() => {
    Peers.watch.pages.push([recorded("third", "12:00:00", "12:10:00", "95", step: 5m)])

    set_peer("watch", :slow(10s))
    process = start_command(sync_command())
    wait(15s)
    move_clock(24h)
    wait(9m)
    expect Peers.watch.heard.size == 2
    expect process.wait_for_exit(2m) == 0
  })
}

test "a request that was slow to arrive still counts in full after the date jumps ahead" {
  with_busy_morning(() => {
    Peers.watch.pages.push([recorded("third", "12:00:00", "12:10:00", "95", step: 5m)])

    // The first request takes 50 seconds to arrive, and the date jumps during the second.
    set_peer("watch", :slow(50s))
    process = start_command(sync_command())
    wait(1s)
    set_peer("watch", :slow(10s))
    wait(54s)
    move_clock(24h)
    set_peer("watch", :ok)

    expect process.wait_for_exit(11m) == 0
    heard = Peers.watch.heard
    expect heard.size == 3 and 10m <= heard[2] - heard[0] < 10m + 2s
  })
}

test "a date that jumps ahead during a run doesn't end a wait" {
  with_busy_morning(() => {
    began = Clock.monotonic()
    set_peer_behavior("watch", asks_to_wait("7200"))

    // The date jumps in the moment before the page is tried again, or during the wait.
    process = start_command(sync_command())
    wait(each(300ms, 1m))
    move_clock(24h)
    set_peer_behavior("watch", Behavior {})

    expect process.wait_for_exit(3h) == 0
    expect Peers.watch.heard.all(at => at >= began + 2h)
  })
}
