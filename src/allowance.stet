// A service's request allowance, and the record that lets one run count the requests of another.
import json { Json }
import time

part proofs/allowance

// The bounds are those of a rate_limit.WindowLimit.
type Requests = Int where 1 <= it <= 0x7fff_ffff
type Window = Duration where 0s < it <= 366 * 24h

// At most `requests` in any period as long as `window`.
pub data Allowance { requests: Requests, window: Window }

pub Allowance is Shown {
  fn text(self) -> Text { "{@requests}/{@window}" }
}

pub Allowance is FromText {
  misfit = "must be a number of requests and a time, such as 100/15m"

  fn read(text: Str) -> Allowance? {
    (requests, window) = text.cut('/')
    Allowance {
      requests: try Requests.of(try requests.to_int()),
      window: try Window.of(try time.parse_duration(try window)),
    }
  }
}

// A request is abandoned after this long, and is taken not to reach the service any later.
pub const request_timeout = 60s

// A request stays on record for at least this long, since a later run may have a longer window.
const shortest_memory = 24h

// A wait that the service asked for.
data Pause { since: Moment, length: time.Milliseconds }

// A service counts a request when it arrives, so `arrivals` has the latest time at which each
// recent one can have. `has_open_request` is saved before a request is sent, in case the run is
// killed.
pub type Ledger {
  pub readonly arrivals: List<Moment> = [],
  pub readonly has_open_request: Bool = false,
  pause: Pause? = none,
}

pub Ledger is Json { is_saved = true }

pub fn Ledger.new() -> Ledger { Ledger {} }

// Returns how many of the requests that arrived at these times still count at `at`.
spec fn counting(arrivals: [Moment], window: Window, at: Moment) -> Int {
  arrivals.count(arrival => arrival + window > at)
}

// It has lost no request that counts in this allowance's window, or in any of up to 24 hours that a
// later run may be given. It has the same wait, which can't have begun after now.
pub spec fn Ledger.is_caught_up(self, earlier: Ledger, allowance: Allowance, now: Moment) -> Bool {
  not @has_open_request
    and (every window: Window {
      if window <= allowance.window or window <= 24h { @counts_like(earlier, window, now) }
    })
    and if earlier.pause is some(pause) {
      @has_wait(min(pause.since, now), pause.length)
    } else {
      @pause is none
    }
}

// From `now` on, it counts the same requests as `earlier`, and any that was left open. None of them
// can arrive more than 60 seconds from now.
spec fn Ledger.counts_like(self, earlier: Ledger, window: Window, now: Moment) -> Bool {
  every at: Moment {
    if at >= now {
      counting(@arrivals, window, at)
        == if at < now + 60s + window {
          counting(earlier.arrivals, window, at) + Int(earlier.has_open_request)
        } else {
          0
        }
    }
  }
}

pub spec fn Ledger.has_wait(self, since: Moment, length: Duration) -> Bool {
  @pause is some(pause) and pause.since == since and pause.length == length
}

pub spec fn Ledger.has_same_wait(self, other: Ledger) -> Bool { @pause == other.pause }

// Call this between requests. It counts one that a killed run left open, and forgets old ones that
// no longer count. If the clock has been set back, it keeps that from making any wait longer.
pub fn Ledger.catch_up(edit self, allowance: Allowance, now: Moment) {
  claim @is_caught_up(old self, allowance, now)

  latest = now + request_timeout
  if @has_open_request { @close_request(latest) }

  kept_for = max(allowance.window, shortest_memory)
  @arrivals.retain(arrival => arrival + kept_for > now)
  for edit arrival in @arrivals { arrival = min(arrival, latest) }
  if edit @pause is some(pause) { pause.since = min(pause.since, now) }
}

// Returns the earliest time, from `now` on, at which a request may be sent.
pub fn Ledger.next_turn(self, allowance: Allowance, now: Moment) -> Moment {
  claim result >= now and @allows(allowance, result)
  claim if @allows(allowance, now) { result == now }

  var turn = now
  if @pause is some(pause) { turn = max(turn, pause.since + pause.length) }

  // The allowance has room once the one at this position, and all before it, have stopped counting.
  blocking = @arrivals.size - allowance.requests
  if blocking >= 0 {
    sorted = @arrivals.sorted()
    turn = max(turn, sorted[blocking] + allowance.window)

    prove if sorted[blocking] + allowance.window > now { not @allows(allowance, now) } by {
      prove sorted[blocking..].count(arrival => arrival + allowance.window > now)
        == allowance.requests
    }
  }

  turn
}

pub spec fn Ledger.allows(self, allowance: Allowance, at: Moment) -> Bool {
  counting(@arrivals, allowance.window, at) < allowance.requests
    and if @pause is some(pause) { at >= pause.since + pause.length }
}

pub fn Ledger.open_request(edit self) {
  claim self == Ledger { ..old self, has_open_request: true }

  @has_open_request = true
}

pub fn Ledger.close_request(edit self, latest_arrival: Moment) {
  claim @arrivals == old @arrivals + [latest_arrival] and not @has_open_request
  claim @has_same_wait(old self)

  @has_open_request = false
  @arrivals.push(latest_arrival)
}

pub fn Ledger.note_wait(edit self, now: Moment, length: Duration) {
  claim @has_wait(now, length)
  claim @arrivals == old @arrivals and @has_open_request == old @has_open_request

  @pause = Pause { since: now, length }
}

// A ledger of this run's requests alone, on a clock that never jumps. A rate limiter can't do that
// job, since it counts a request from when it's sent, and a slow one arrives later.
pub port type Pacer { allowance: Allowance, began: MonotonicTime, ledger: Ledger }

pub fn Pacer.new(allowance: Allowance, began: MonotonicTime) -> Pacer {
  Pacer { allowance, began, ledger: Ledger() }
}

// Counts a request that has just ended, and returns how long the next has to wait.
pub fn Pacer.count(edit self, ended: MonotonicTime, arrives_within: Duration) -> Duration {
  now = Moment.epoch() + (ended - @began)
  @ledger.catch_up(@allowance, now)
  @ledger.close_request(now + arrives_within)
  @ledger.next_turn(@allowance, now) - now
}
