// Pulls pages from a tracker service, within its allowance and after any wait that it asks for.
import backoff { Backoff }
import error
import json
import rate_limit
import system
import web
import ./allowance { Allowance, Ledger, Pacer, request_timeout }
import ./no_page { NoPage }
import ./page { Page, PageJson }
import ./reply { Reply }
import ./store
import ./workout { Tracker }

// `api` mustn't retry by itself, since those requests wouldn't be counted.
pub data Service { tracker: Tracker, api: web.Client, allowance: Allowance }

const max_attempts = 5
const shortest_announced_wait = 5s

// The ledger goes by the date, so that it can outlast a run. The limiter does the waiting, and
// with the pacer it still holds to the allowance if the date jumps during a run.
port Limit = rate_limit.Limiter
port Pace = Pacer

// Passes each page after `start` to `deliver`, in order.
pub fn Service.pull<E>(
  self,
  take start: Text?,
  edit ledger: Ledger,
  deliver: fn(take Page) fails E,
) {
  // Each page is asked for from where the one before it ended.
  claim before Service.fetch(_, cursor, _) {
    if Service.fetch called {
      last Service.fetch returned previous and cursor == previous.next_cursor
    } else {
      cursor == start
    }
  }

  // It only succeeds once the service has said that there's no more.
  claim if succeeds { last Service.fetch returned page and not page.has_more }

  // Every try, of every page, goes by the ledger that the one before it left.
  claim before Service.send_in_turn(_, _, given) {
    if Service.send_in_turn called {
      last Service.send_in_turn(_, _, left) returned _ and given == left
    } else {
      given == old ledger
    }
  }

  limit = rate_limit.WindowLimit { n: @allowance.requests, per: @allowance.window }
  with Limit = rate_limit.Limiter.new(limit), Pace = Pacer(@allowance, Clock.monotonic()) {
    var cursor = start, asked_for = Set<Text?>()
    loop {
      if not asked_for.add(cursor) { fail NoPage.circle() }
      page = @fetch(cursor, edit ledger)
      has_more = page.has_more
      cursor = page.next_cursor
      deliver(page)
      if not has_more { return }
    }
  }
}

fn Service.fetch(self, cursor: Text?, edit ledger: Ledger) -> Page {
  claim if succeeds { result.tracker == @tracker and result.cursor == cursor }

  path: Url = if cursor is some(after) { "/workouts?cursor={after}" } else { "/workouts" }
  var retries = Backoff.new(max_attempts, first_delay: 1s)
  loop {
    sent = @send_in_turn(path, edit ledger)
    match sent.verdict() {
      :done(response) => {
        return response.parse_json<PageJson>().to_page(@tracker, cursor) catch e {
          if response.maybe_truncated and retries.wait() { continue }
          fail match e {
            error.Error(failure) => NoPage.unreadable_body(failure)
            json.Error(failure) => NoPage.unusable_page(failure)
          }
        }
      }
      :give_up(e, _) => fail NoPage.failed_request(sent, e)
      :retry(e) | :busy(e) | :outcome_unknown(e) => {
        if not retries.wait() { fail NoPage.failed_request(sent, e) }
      }
    }
  }
}

fn Service.send_in_turn(self, path: Url, edit ledger: Ledger) -> Reply {
  // It saves nothing but this service's ledger.
  claim before store.save(item) { item is :ledger(tracker, _) and tracker == @tracker }

  // A request is sent only after it has had its turn, and has been saved for later runs to count.
  claim reply.get.calls.size <= 1
  claim before reply.get(_, _) {
    Service.wait_for_turn returned _
      and last store.save(item) returned _
      and item is :ledger(tracker, saved)
      and tracker == @tracker
      and saved.has_open_request
  }

  // What's saved then still has every request and wait that the turn went by.
  claim before reply.get(_, _) {
    Service.wait_for_turn.calls.size == 1
      and any Service.wait_for_turn(_, waited) returned _ {
        last store.save(item) returned _
          and item is :ledger(_, saved)
          and saved.arrivals == waited.arrivals
          and saved.has_same_wait(waited)
      }
  }

  claim before Service.wait_for_turn(_, given) { given == old ledger }

  // Once it's over, it's noted in that same ledger, which is then saved again.
  claim before note_outcome(given, outcome) {
    last reply.get returned sent
      and sent == outcome
      and last store.save(item) returned _
      and item == :ledger(@tracker, given)
  }

  claim if succeeds {
    note_outcome.calls.size == 1
      and (any note_outcome(noted, _) returned _ { noted == ledger })
      and last store.save(item) returned _
      and item == :ledger(@tracker, ledger)
  }

  @wait_for_turn(edit ledger)

  // The folder may have been deleted during the wait. This comes before the request is recorded, so
  // that a run which stops here uses none of the allowance.
  store.fail_unless_can_keep(@tracker)
  ledger.open_request()
  store.save(:ledger(@tracker, ledger))

  sent = reply.get(@api, path)

  note_outcome(edit ledger, sent)
  store.save(:ledger(@tracker, ledger))

  // Or it was deleted during the request. This comes after the save, since the next run has to obey
  // any wait.
  store.fail_unless_can_keep(@tracker)
  sent
}

fn note_outcome(edit ledger: Ledger, sent: Reply) {
  claim last Clock.now returned now and has_noted(ledger, old ledger, sent, now)

  // The limiter is told of a wait too, in case the date jumps past it.
  claim last Clock.now returned now
    and if sent.longest_wait(now) is some(wait) { Limit.pause(wait) called }

  // For the same reason, it's paused for as long as the pacer says.
  claim Pace.count.calls.size == 1
  claim every Pace.count(_, arrives_within) returned wait {
    arrives_within == time_to_arrive(sent)
      and Limit.pause.calls.any(call => call.args.duration == wait)
  }

  now = Clock.now()
  ledger.close_request(now + time_to_arrive(sent))
  Limit.pause(Pace.count(Clock.monotonic(), time_to_arrive(sent)))
  if sent.longest_wait(now) is some(wait) {
    ledger.note_wait(now, wait)
    Limit.pause(wait)
  }
}

// A request counts from when it ended, or from 60 seconds later if it may still be on its way.
spec fn has_noted(ledger: Ledger, earlier: Ledger, sent: Reply, now: Moment) -> Bool {
  is_over = sent.outcome is :not_sent(_) or sent.outcome.status() is some(200..=299 | 429)
  not ledger.has_open_request
    and ledger.arrivals == earlier.arrivals + [if is_over { now } else { now + 60s }]
    and if sent.longest_wait(now) is some(wait) {
      ledger.has_wait(now, wait)
    } else {
      ledger.has_same_wait(earlier)
    }
}

fn Service.wait_for_turn(self, edit ledger: Ledger) {
  claim if succeeds {
    last Clock.now returned now and ledger.is_caught_up(old ledger, @allowance, now)
  }

  // The limiter is paused until a time that the ledger allows, and then has to give a turn.
  claim if succeeds {
    last Clock.now returned now
      and last Limit.pause(wait) returned _
      and ledger.allows(@allowance, now + wait)
  }

  claim if succeeds {
    after Limit.pause(_) returned _ { rate_limit.wait_for_turn returned _ }
  }

  now = Clock.now()
  ledger.catch_up(@allowance, now)
  turn = ledger.next_turn(@allowance, now)
  if turn - now >= shortest_announced_wait {
    store.save(:ledger(@tracker, ledger))  // If the user stops this run, the next waits no longer.
    Log.line("{system.unquoted_line(@tracker.name)}: waiting until {turn.round_up(1s)}")
  }

  Limit.pause(turn - now)
  rate_limit.wait_for_turn(Limit)
}

// Returns how much longer the request may take to reach the service. Any other status may be a
// gateway's, which can answer before the service has had the request.
fn time_to_arrive(sent: Reply) -> Duration {
  if sent.outcome is :not_sent(_) or sent.outcome.status() is some(200..=299 | 429) {
    0s
  } else {
    request_timeout
  }
}
