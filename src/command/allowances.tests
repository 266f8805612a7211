// These tests run the real main several times on one folder, with different allowances.
import server/scenarios { Peers, run_command, start_command, wait }
import ./helpers { Feeds, Quota, sync_command, with_feeds }

with scenarios, Peers = Feeds {}

fn sync_at(requests: Int, window: Duration) {
  Peers.watch.allowance = Quota { requests, window }
  expect run_command(sync_command()).exit_code == 0
}

test "a run with a longer window counts the requests that were sent under a shorter one" {
  with_feeds(() => {
    Peers.watch.pages = [[], [], []]
    sync_at(1, 1s)
    sync_at(3, 8s)
    heard = Peers.watch.heard
    expect heard.size == 4 and 8s <= heard[3] - heard[0] < 9s
  })
}

table Span      | length: Duration {
  instant       | 1ms
  second        | 1s
  minute        | 1m
  hour          | 1h
  most_of_a_day | 23h
  day           | 24h
}

// A run starts after `idle`, and makes one request.
data Rerun { idle: Span, requests: Int where 1 <= it <= 3, window: Span }

test "however the allowance changes, each request goes just when its own has room" (
  reruns: List<Rerun>,
) {
  with_feeds(() => {
    for rerun in reruns {
      wait(rerun.idle.length)
      earlier = copy Peers.watch.heard
      var due = Clock.monotonic()
      if earlier.get(earlier.size - rerun.requests) is some(blocking) {
        due = max(due, blocking + rerun.window.length)
      }

      Peers.watch.allowance = Quota { requests: rerun.requests, window: rerun.window.length }
      process = start_command(sync_command())
      expect process.wait_for_exit(25h) == 0
      expect Peers.watch.heard.size == earlier.size + 1
      expect due <= Peers.watch.heard[earlier.size] < due + 1s
    }
  })
}
