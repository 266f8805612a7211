// Tracker services that follow a script on a simulated network, and a store that keeps nothing.
import json
import test_peers { Step, with_peers }
import web
import ./allowance { Allowance }
import ./service { Service }
import ./store { Item, Store }
import ./workout { Tracker }

pub shared data NoDisk {}

pub NoDisk is Store {
  fn save(self, _item: Item) -> Store.save { :saved }

  fn can_keep(self, _tracker: Tracker) -> Store.can_keep { :yes }
}

pub const plenty = Allowance { requests: 1000, window: 1s }

pub fn service_for(tracker: Tracker, allowance: Allowance) -> Service {
  url: Url = if tracker is :watch { "http://watch:81" } else { "http://strap:82" }
  Service { tracker, api: web.Client { site: web.site(url) }, allowance }
}

// ## Replies

// The connection is left open, as a real server leaves it.
pub fn reply(status: Int, body: Str = "", retry_after: Str = "", after_ms: Int = 0) -> List<Step> {
  wait = if retry_after.is_empty() { "" } else { "retry-after: {retry_after}\r\n" }
  [
    test_peers.send(
      after_ms,
      "HTTP/1.1 {status} X\r\n{wait}content-length: {body.size}\r\n\r\n{body}",
    ),
  ]
}

// `head` is the header lines, which have to give any length themselves.
pub fn raw_reply(status: Int, head: [Text], body: Str = "") -> List<Step> {
  [test_peers.send(0, "HTTP/1.1 {status} X\r\n{head.join("\r\n")}\r\n\r\n{body}")]
}

pub fn hang_up() -> List<Step> { [Step { action: :close }] }

// Each workout has one of these ids, and they all cover the same hour.
pub fn page_body(ids: [Str], next_cursor: Str, has_more: Bool) -> Text {
  workouts = ids.map(
    id => json.object()
      .put("id", id)
      .put("start", "2027-01-01T09:00:00Z")
      .put("end", "2027-01-01T10:00:00Z")
      .finish()
  )
  json.object()
    .raw_list("workouts", workouts)
    .put("next_cursor", next_cursor)
    .put("has_more", has_more)
    .finish()
}

pub fn page(ids: [Str], next_cursor: Str) -> List<Step> {
  reply(200, page_body(ids, next_cursor, true))
}

pub fn last_page(ids: [Str], next_cursor: Str) -> List<Step> {
  reply(200, page_body(ids, next_cursor, false))
}

// ## Running a program against them

pub data Heard { at_ms: Int, path: Text }
pub data Run<R> { result: R, watch: List<Heard>, strap: List<Heard> }

// Each service gives its replies in order, and has to be asked for exactly that many.
pub fn with_script<R: Owned>(
  watch: [List<Step>],
  strap: [List<Step>],
  program: concurrent fn() -> R,
) -> Run<R> {
  var heard = [List<Heard>(), List<Heard>()]
  servers = [test_peers.Server { port: 81 }, test_peers.Server { port: 82 }]
  outcome = with_peers(100h, servers, [], (event, received) => {
    request = test_peers.read_http_message(edit received) else return []
    (replies, side) = if event.port == 81 { (watch, 0) } else { (strap, 1) }
    heard[side].push(Heard { at_ms: event.at_ms, path: request.split(' ').list()[1] })
    expect heard[side].size <= replies.size
    copy replies[heard[side].size - 1]
  }, program)

  expect heard[0].size == watch.size and heard[1].size == strap.size
  expect outcome.unfinished_steps.is_empty()
  Run {
    result: take outcome.result else panic("the program didn't end"),
    watch: heard[0],
    strap: heard[1],
  }
}
