// The proof that a ledger keeps a service safe over any number of requests and runs, so long as the
// date doesn't jump. The program doesn't call these functions, but the claims in service.stet say
// that it uses its ledger in the same way.
part of allowance

type Delay = Duration where it >= 0s
type Transit = Duration where 0s <= it <= 60s

// What becomes of one try. It starts after `idle`, is sent `late` after its turn, and reaches the
// service, if at all, after `transit`. It's over `lag` after that, or after it's sent if it's never
// answered. `wait` is what the reply asks for, and `allowance` is what its run was given.
pub data Try {
  allowance: Allowance,
  idle: Delay,
  late: Delay,
  transit: Transit?,
  lag: Delay,
  fate: Fate,
  wait: Duration?,
}

pub type Fate = answered | unanswered | killed_in_flight | killed_waiting

// A request as the service saw it, and the allowance that it was sent under. The service wanted no
// other until `quiet_until`.
pub data Heard { arrived: Moment, allowance: Allowance, quiet_until: Moment? }

pub fn heard_by_service(tries: [Try], usual: Allowance, began: Moment) -> List<Heard> {
  spec is_steady = every attempt in tries { attempt.allowance == usual }

  // If the allowance stays the same, no window has more requests than that, however long it is.
  claim if is_steady { is_within(result.map(request => request.arrived), usual) }

  // However it changes, no request exceeds its own, counting all those of the last 24 hours.
  claim each_had_room(result)

  // No request comes during a wait that an earlier one was told of.
  claim obeys_waits(result)

  var ledger = Ledger(), now = began, heard = List<Heard>()
  for attempt in tries {
    // The rules have held so far, and the ledger knows enough to keep them.
    invariant if is_steady { is_within(heard.map(request => request.arrived), usual) }
    invariant each_had_room(heard) and obeys_waits(heard)
    invariant every window: Window {
      if window <= 24h or (is_steady and window == usual.window) {
        ledger.accounts_for(heard.map(request => request.arrived), window, now)
      }
    }

    invariant ledger.remembers_waits(heard, now)

    allowance = attempt.allowance
    now += attempt.idle
    ledger.catch_up(allowance, now)

    // Whatever this run's window is, it has forgotten nothing that a later run needs.
    prove every window: Window {
      if window <= 24h or (is_steady and window == usual.window) {
        ledger.accounts_for(heard.map(request => request.arrived), window, now)
      }
    }

    if attempt.fate is :killed_waiting { continue }

    now = ledger.next_turn(allowance, now) + attempt.late
    spec before_sending = heard.map(request => request.arrived)
    prove counting(before_sending, min(allowance.window, 24h), now) < allowance.requests
    prove if is_steady { counting(before_sending, usual.window, now) < usual.requests }
    ledger.open_request()
    sent = now
    arrived = sent + (attempt.transit else 0s)

    // There was room when it was sent, so there is whenever it arrives.
    prove if is_steady { is_within(before_sending + [arrived], usual) } by {
      room_keeps_within(before_sending, usual, sent, arrived)
    }

    now = (if attempt.fate is :answered { arrived } else { sent }) + attempt.lag
    var quiet_until: Moment? = none
    if attempt.fate is not :killed_in_flight {
      ledger.close_request(if attempt.fate is :answered { now } else { now + request_timeout })
      if attempt.wait is some(wait) {
        ledger.note_wait(now, wait)
        quiet_until = now + wait
      }
    }

    if attempt.transit is not none { heard.push(Heard { arrived, allowance, quiet_until }) }
  }

  heard
}

spec fn is_within(arrivals: [Moment], allowance: Allowance) -> Bool {
  every start: Moment {
    arrivals.count(arrival => start <= arrival < start + allowance.window) <= allowance.requests
  }
}

spec fn each_had_room(heard: [Heard]) -> Bool {
  every i, request in heard {
    counting(
      heard[..i].map(earlier => earlier.arrived),
      min(request.allowance.window, 24h),
      request.arrived,
    ) < request.allowance.requests
  }
}

spec fn obeys_waits(heard: [Heard]) -> Bool {
  every later in 0..heard.size {
    every earlier in 0..later {
      if heard[earlier].quiet_until is some(until) { heard[later].arrived >= until }
    }
  }
}

// From `now` on, the ledger counts at least as many requests as the service does.
spec fn Ledger.accounts_for(self, arrivals: [Moment], window: Window, now: Moment) -> Bool {
  (every arrival in arrivals { arrival <= now + 60s }) and every at: Moment {
    if at >= now {
      counting(arrivals, window, at) <= counting(@arrivals, window, at) + Int(@has_open_request)
    }
  }
}

// Each wait is over by `now`, or by the end of the ledger's.
spec fn Ledger.remembers_waits(self, heard: [Heard], now: Moment) -> Bool {
  (if @pause is some(pause) { pause.since <= now }) and every request in heard {
    if request.quiet_until is some(until) {
      until <= now or (@pause is some(pause) and until <= pause.since + pause.length)
    }
  }
}

// Any request that shares a window with the new one still counted when that was sent.
proof fn room_keeps_within(
  arrivals: [Moment],
  allowance: Allowance,
  sent: Moment,
  arrived: Moment,
) {
  require is_within(arrivals, allowance) and sent <= arrived
  require counting(arrivals, allowance.window, sent) < allowance.requests
  claim is_within(arrivals + [arrived], allowance)
}
