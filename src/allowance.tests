const two_a_minute = Allowance { requests: 2, window: 1m }

fn at(seconds: Int) -> Moment { Moment.from_seconds(1_800_000_000 + seconds) }

// Returns when a new run that starts at `now` may send its first request.
fn first_turn(saved: Ledger, now: Moment) -> Moment {
  var ledger = json.decode_saved<Ledger>(json.encode(saved)) catch e { panic("{e}") }
  ledger.catch_up(two_a_minute, now)
  ledger.next_turn(two_a_minute, now)
}

test "an allowance is a count and a time" {
  expect Allowance.read("100/15m") == Allowance { requests: 100, window: 15m }
  expect Allowance.read(each("", "100", "0/1m", "-1/1m", "1/0s", "1/-1s", "x/1m", "1/m", "1/9000h"))
    is none
}

test "a full allowance has room when its oldest request is a window old" {
  expect first_turn(Ledger { arrivals: [at(0)] }, at(20)) == at(20)
  expect first_turn(Ledger { arrivals: [at(10), at(0)] }, at(20)) == at(60)
  expect first_turn(Ledger { arrivals: [at(0), at(0)] }, at(60)) == at(60)
  expect first_turn(Ledger { arrivals: [at(0), at(5), at(10)] }, at(20)) == at(65)
  expect first_turn(Ledger { arrivals: [at(0) + 1us, at(5)] }, at(20)) == at(60) + 1us
}

test "a request is kept for 24 hours, or for the run's window if that's longer" {
  (window, kept_for) = each((1s, 24h), (24h, 24h), (72h, 72h))
  var ledger = Ledger { arrivals: [at(0), at(1)] }
  ledger.catch_up(Allowance { requests: 1, window }, at(0) + kept_for)
  expect ledger.arrivals == [at(1)]
}

test "a request that a killed run left open still counts" {
  expect first_turn(Ledger { arrivals: [at(0)], has_open_request: true }, at(20)) == at(60)
}

test "a wait that was asked for outlasts the run" {
  var ledger = Ledger()
  ledger.note_wait(at(0), 72h)
  expect first_turn(ledger, at(20)) == at(0) + 72h
}

test "a ledger from a clock that was years ahead doesn't block a service for years" {
  future = at(1_000_000_000)
  var ledger = Ledger { arrivals: [future, future] }
  expect first_turn(ledger, at(0)) == at(120)

  ledger.note_wait(future, 10m)
  expect first_turn(ledger, at(0)) == at(600)
}

test "a pacer counts each request from when it can last have arrived" {
  began = Clock.monotonic()
  var pacer = Pacer(two_a_minute, began)
  expect pacer.count(began + 50s, 0s) == 0s
  expect pacer.count(began + 55s, 60s) == 55s
  expect pacer.count(began + 111s, 0s) == 60s
  expect pacer.count(began + 172s, 0s) == 3s
  expect pacer.count(began + 1h, 0s) == 0s
}

// Up to about 30 years, to the microsecond.
type Micros = Int where 0 <= it <= 1_000_000_000_000_000

test "a ledger reads back exactly, so no request or wait ends early" (
  arrivals: List<Micros>,
  is_open: Bool,
  wait: (Micros, Micros)?,
) {
  var ledger = Ledger()
  for arrival in arrivals { ledger.close_request(at(0) + 1us * arrival) }
  if is_open { ledger.open_request() }
  if wait is some((since, length)) { ledger.note_wait(at(0) + 1us * since, 1us * length) }

  expect json.decode_saved<Ledger>(json.encode(ledger)) == ledger
}

// A request is sent after `idle` seconds at the earliest, and arrives `delay` seconds later.
type Lag = Int where 0 <= it <= 60
type Ending = answered | timed_out | killed
data Attempt { idle: Lag, delay: Lag, ending: Ending }

test "however requests are delayed or cut off, no minute has more than two" (
  attempts: List<Attempt>,
) {
  var ledger = Ledger(), now = at(0), arrivals = List<Moment>()
  for attempt in attempts {
    now += 1s * attempt.idle
    ledger.catch_up(two_a_minute, now)
    now = ledger.next_turn(two_a_minute, now)
    ledger.open_request()
    arrivals.push(now + 1s * attempt.delay)
    match attempt.ending {
      :answered => {
        now += 1s * attempt.delay
        ledger.close_request(now)
      }
      :timed_out => ledger.close_request(now + request_timeout)
      :killed => {}
    }
  }

  expect arrivals.all(first => arrivals.count(other => first <= other < first + 1m) <= 2)
}

// The proof would also hold of a ledger that let nothing through.
test "the tries that the proof is about reach the service as soon as they may" {
  prompt = Try {
    allowance: two_a_minute,
    idle: 0s,
    late: 0s,
    transit: 1s,
    lag: 0s,
    fate: :answered,
    wait: none,
  }

  tries = [
    prompt,
    prompt,
    Try { ..prompt, wait: 10m },
    Try { ..prompt, fate: :killed_in_flight },
    prompt,
    prompt,
  ]
  expect heard_by_service(tries, two_a_minute, at(0)).map(request => request.arrived)
    == [1, 2, 62, 663, 663, 724].map(seconds => at(seconds))
}
