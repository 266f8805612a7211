// Pulls pages from a tracker service, within its allowance and after any wait that it asks for.
import backoff { Backoff }
import rate_limit
import system
import web
import ./allowance { Allowance, Ledger, request_timeout }
import ./page { Page, PageJson }
import ./store
import ./workout { Tracker }

// `api` mustn't retry by itself, since those requests wouldn't be counted.
pub data Service { tracker: Tracker, api: web.Client, allowance: Allowance }

// The service didn't give a page that can be used.
pub data NoPage { reason: Text }

const max_attempts = 5
const shortest_announced_wait = 5s

// The ledger goes by the date, so that it can outlast a run. The limiter does the waiting, and
// still holds to the allowance if the date jumps during a run.
port Limit = rate_limit.Limiter

// Passes each page after `start` to `deliver`, in order.
pub fn Service.pull<E>(
  self,
  take start: Text?,
  edit ledger: Ledger,
  deliver: fn(take Page) fails E,
) {
  // Each page is asked for from where the one before it ended.
  claim before Service.fetch(_, cursor, _) {
    if Service.fetch called {
      last Service.fetch returned previous and cursor == previous.next_cursor
    } else {
      cursor == start
    }
  }

  // It only succeeds once the service has said that there's no more.
  claim if succeeds { last Service.fetch returned page and not page.has_more }

  limit = rate_limit.WindowLimit { n: @allowance.requests, per: @allowance.window }
  with Limit = rate_limit.Limiter.new(limit) {
    var cursor = start, asked_for = Set<Text?>()
    loop {
      if not asked_for.add(cursor) { fail NoPage { reason: "its pages go round in a circle" } }
      page = @fetch(cursor, edit ledger)
      has_more = page.has_more
      cursor = page.next_cursor
      deliver(page)
      if not has_more { return }
    }
  }
}

fn Service.fetch(self, cursor: Text?, edit ledger: Ledger) -> Page {
  claim if succeeds { result.tracker == @tracker and result.cursor == cursor }

  path: Url = if cursor is some(after) { "/workouts?cursor={after}" } else { "/workouts" }
  request = web.Request {
    // On a connection that's reused, the client may send a GET twice without saying so.
    headers: [("accept", "application/json"), ("connection", "close")],
    timeout: request_timeout,
    max_body: 1 << 30,
    truncate_body: true,  // This keeps the Retry-After of an error whose body breaks off.
    decompress: true,
  }

  var retries = Backoff.new(max_attempts, first_delay: 1s)
  loop {
    match web.verdict(request, @send_in_turn(path, request, edit ledger)) {
      :done(response) => {
        body = response.parse_json<PageJson>() catch e {
          fail NoPage { reason: e.operator_message() }
        }

        return body.to_page(@tracker, cursor)
      }
      :give_up(e, _) => fail NoPage { reason: e.operator_message() }
      :retry(e) | :busy(e) | :outcome_unknown(e) => {
        if not retries.wait() { fail NoPage { reason: e.operator_message() } }
      }
    }
  }
}

fn Service.send_in_turn(
  self,
  path: Url,
  request: web.Request,
  edit ledger: Ledger,
) -> web.SendResult {
  // A request is sent only after it has had its turn, and has been saved for later runs to count.
  claim web.Client.send.calls.size <= 1
  claim before web.Client.send(_, _, _) {
    Service.wait_for_turn returned _
      and last store.save(item) returned _
      and item is :ledger(tracker, saved)
      and tracker == @tracker
      and saved.has_open_request
  }

  @wait_for_turn(edit ledger)
  ledger.open_request()
  store.save(:ledger(@tracker, ledger))

  sent = @api.send(path, request)

  now = Clock.now()
  ledger.close_request(if may_still_arrive(sent) { now + request_timeout } else { now })
  if sent is :response(response) and response.retry_after(now, limit: forever) is some(wait) {
    ledger.note_wait(now, wait)
    Limit.pause(wait)
  }

  store.save(:ledger(@tracker, ledger))
  sent
}

fn Service.wait_for_turn(self, edit ledger: Ledger) {
  now = Clock.now()
  ledger.catch_up(@allowance, now)
  turn = ledger.next_turn(@allowance, now)
  if turn - now >= shortest_announced_wait {
    store.save(:ledger(@tracker, ledger))  // If the user stops this run, the next waits no longer.
    Log.line("{system.unquoted_line(@tracker.name)}: waiting until {turn.round_up(1s)}")
  }

  Limit.pause(turn - now)
  rate_limit.wait_for_turn(Limit)
}

// Any other status may be a gateway's, which can answer before the service has had the request.
fn may_still_arrive(sent: web.SendResult) -> Bool {
  not (sent is :not_sent(_) or sent.status() is some(200..=299 | 429))
}
