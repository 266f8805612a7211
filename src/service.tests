import client
import fake_net
import gzip
import test_peers { Step }
import time
import ./scripted {
  NoDisk, Run, hang_up, last_page, page, page_body, plenty, raw_reply, reply, service_for,
  with_script,
}
import ./store { Store }

with fake_net, Http = client.new_pool(quiet: true), Store = NoDisk {}

// The result has the id of each workout that was delivered, and then any failure.
fn pull_from(
  replies: [List<Step>],
  allowance: Allowance = plenty,
  start: Text? = none,
) -> Run<List<Text>> {
  service = service_for(:watch, allowance)
  with_script(replies, [], () => {
    var ledger = Ledger(), events = List<Text>()
    service.pull(
      start,
      edit ledger,
      page => events.append(page.workouts.map(workout => workout.key().id)),
    ) catch e {
      events.push(if e is NoPage(failure) { failure.reason } else { "stopped" })
    }

    events
  })
}

// Returns the time from the first request to each, to the nearest second.
fn seconds(run: Run<List<Text>>) -> List<Int> {
  run.watch.map(heard => (heard.at_ms - run.watch[0].at_ms + 500) / 1000)
}

test "pages are followed from the starting position, even past an empty one" {
  run = pull_from([page(["a", "b"], "2&x=/ é"), page([], "3"), last_page(["c"], "4")], start: "1")
  expect run.result == ["a", "b", "c"]
  expect run.watch.map(heard => heard.path)
    == ["/workouts?cursor=1", "/workouts?cursor=2%26x%3D%2F%20%C3%A9", "/workouts?cursor=3"]
}

test "a cursor is sent back as it came, with its case, spaces and padding" {
  run = pull_from([page([], " aB+%41== "), last_page([], "2")])
  expect run.watch[1].path == "/workouts?cursor=%20aB%2B%2541%3D%3D%20"
}

test "a request with no answer is given up after 60 seconds, and counts for 60 longer" {
  expect seconds(pull_from([[], last_page([], "1")], Allowance { requests: 1, window: 10s }))
    == [0, 130]
}

test "requests wait for room in the allowance, and a retry counts too" {
  replies = [page(["a"], "1"), reply(429), page(["b"], "2"), page(["c"], "3"), last_page([], "3")]
  run = pull_from(replies, Allowance { requests: 2, window: 1m })
  expect run.result == ["a", "b", "c"] and seconds(run) == [0, 0, 61, 61, 122]
}

test "a slow request counts from when it was answered" {
  slow = reply(200, page_body(["a"], "1", true), after_ms: 20_000)
  expect seconds(pull_from([slow, last_page([], "1")], Allowance { requests: 1, window: 10s }))
    == [0, 30]
}

test "a request that's dropped is counted, and isn't sent again behind the limiter's back" {
  run = pull_from([page(["a"], "1"), hang_up(), last_page(["b"], "2")], Allowance {
    requests: 2,
    window: 1m,
  })

  expect run.result == ["a", "b"] and seconds(run) == [0, 0, 61]
}

test "a wait is obeyed, however long, and whatever status it comes with" {
  first = reply(each(200, 429, 500, 503), page_body([], "1", true), retry_after: "259200")
  expect seconds(pull_from([first, last_page([], "1")])) == [0, 259_200]
}

test "a wait can be a date" {
  first = reply(429, retry_after: time.format_http(Clock.now() + 10m))
  expect seconds(pull_from([first, last_page([], "1")])) == [0, 600]
}

test "a wait until a date goes by the service's clock, when the machine's is ahead" {
  service_now = Clock.now() - 2m
  first = raw_reply(429, [
    "date: {time.format_http(service_now)}",
    "retry-after: {time.format_http(service_now + 90s)}",
    "content-length: 0",
  ])
  expect seconds(pull_from([first, last_page([], "1")])) == [0, 90]
}

test "of two waits in one reply, the longer is obeyed" {
  first = raw_reply(429, ["retry-after: 2", "retry-after: 90", "content-length: 0"])
  expect seconds(pull_from([first, last_page([], "1")])) == [0, 90]
}

type Offset = Int where -1_000_000 <= it <= 1_000_000
data Ask { seconds: Int where 2 <= it <= 100_000, is_date: Bool }

test "the next request comes just as every wait is over, however the two clocks differ" (
  first: Ask,
  others: List<Ask>,
  clock_offset: Offset,
) {
  asks = [first] + others
  service_now = Clock.now() + 1s * clock_offset
  var head: List<Text> = ["date: {time.format_http(service_now)}", "content-length: 0"]
  for ask in asks {
    until = time.format_http(service_now + 1s * ask.seconds)
    head.push(if ask.is_date { "retry-after: {until}" } else { "retry-after: {ask.seconds}" })
  }

  waited = seconds(pull_from([raw_reply(429, head), last_page([], "1")]))[1]
  expect asks.all(ask => waited >= ask.seconds) and asks.any(ask => waited == ask.seconds)
}

test "a wait is obeyed even if the reply's body breaks off" {
  broken = [test_peers.send(0, "HTTP/1.1 429 X\r\nretry-after: 90\r\ncontent-length: 9\r\n\r\n")]
    + hang_up()
  expect seconds(pull_from([broken, last_page([], "1")])) == [0, 90]
}

test "a wait is obeyed even if an error's body isn't the gzip that it's said to be" {
  first = raw_reply(429, ["retry-after: 90", "content-encoding: gzip", "content-length: 4"], "slow")
  expect seconds(pull_from([first, last_page([], "1")])) == [0, 90]
}

test "a wait is obeyed even if the page that it comes with breaks off" {
  first = raw_reply(200, ["retry-after: 90", "content-length: 99"], "\{") + hang_up()
  expect seconds(pull_from([first, last_page([], "1")])) == [0, 90]
}

// The headers and the body of a reply that's no good, and whether the service then hangs up.
const bad_bodies: List<(List<Text>, Text, Bool)> = [
  (["content-length: 99"], "\{", true),
  (["content-length: 99"], "\{", false),
  (["transfer-encoding: chunked"], "5\r\nab", true),
  (["transfer-encoding: chunked"], "zz\r\n", false),
  (["content-encoding: gzip", "content-length: 4"], "slow", false),
  (["content-encoding: gzip", "content-length: 99"], "slow", true),
  (["content-encoding: gzip"], "slow", true),
]

test "whatever is wrong with a body, the page is tried again once the reply's wait is over" {
  status = each(200, 408, 429, 500, 503)
  (head, body, hangs_up) = each(bad_bodies)
  var first = raw_reply(status, head + ["retry-after: 600"], body)
  if hangs_up { first.append(hang_up()) }

  // The wait starts when the try ends, which takes 60 seconds if the body just stops.
  stalls = not hangs_up and head.has("content-length: 99")
  run = pull_from([first, last_page(["a"], "1")])
  expect run.result == ["a"] and seconds(run) == [0, if stalls { 660 } else { 600 }]
}

fn gzipped(coding: Str, body: Str) -> List<Step> {
  packed = gzip.compress(body)
  raw_reply(200, ["content-encoding: {coding}", "content-length: {packed.size}"])
    + [Step { action: :send(packed) }]
}

test "a page that's compressed is read like any other" {
  coding = each("gzip", "GZIP", "x-gzip")
  expect pull_from([gzipped(coding, page_body(["a"], "1", true)), gzipped(coding, "<html>")]).result
    == ["a", "the response isn't the expected JSON: must be JSON, but has a syntax error at byte 0"]
}

test "a page with no length that can't be read may be cut short, so it's tried five times" {
  cut = raw_reply(200, ["connection: close"], page_body(["a"], "1", false).trim_suffix("\}"))
    + hang_up()
  expect pull_from(List.filled(5, cut)).result
    == ["the response only ended because the connection closed, so it may be incomplete"]
}

test "a page that trickles in has 60 seconds in all" {
  slow = raw_reply(200, ["content-length: 99"])
    + [test_peers.send(25_000, " "), test_peers.send(25_000, " ")]
  expect seconds(pull_from([slow, last_page([], "1")], Allowance { requests: 1, window: 10s }))
    == [0, 70]
}

test "a page is tried five times, unless the service refuses it" {
  expect pull_from(List.filled(4, reply(502)) + [last_page(["a"], "1")]).result == ["a"]
  expect pull_from(List.filled(5, reply(502))).result == ["the peer responded with 502"]
  expect pull_from([reply(401)]).result == ["the peer refused it: 401"]
}

test "nothing after a page that can't be read is delivered" {
  expect pull_from([page(["a"], "1"), reply(200, "<html>")]).result
    == ["a", "the response isn't the expected JSON: must be JSON, but has a syntax error at byte 0"]
}

test "pages that go round in a circle are given up on" {
  expect pull_from([page(["a"], "1"), page([], "2"), page([], "1")]).result
    == ["a", "its pages go round in a circle"]
}

// ## What the user is told

// The failure names nothing of the code's, and doesn't say what to do about it.
fn expect_plain_failure(replies: [List<Step>]) {
  [told] = pull_from(replies).result else panic("there's one failure")
  words = told.replace("has_more", "").replace("next_cursor", "")
  expect not ["_", ".", "`", "default", "send ", "give "].any(mark => words.contains(mark))
}

test "a status that's no page is reported with no advice for a programmer" {
  status = each(300..=599)
  is_retried = status is 408 | 425 | 429 | 499 | 500..=599
  refusal = raw_reply(status, ["location: /new", "content-length: 0"])
  expect_plain_failure(List.filled(if is_retried { 5 } else { 1 }, refusal))
}

test "a page with any value in any field is reported with no advice for a programmer" {
  value = each("null", "7", `"7"`, "[null]", "\{\}", "NaN", "-Infinity", "/**/ 7", "'7'", "[7,]")
  body = each(
    value,
    "\{\"workouts\": {value}, \"has_more\": false\}",
    "\{\"workouts\": [], \"has_more\": {value}\}",
    "\{\"workouts\": [], \"has_more\": true, \"next_cursor\": [{value}]\}",
  )
  expect_plain_failure([reply(200, body)])
}

test "a reply that's too large is reported with no advice for a programmer" {
  head: List<Text> = each(["content-length: {2 << 30}"], List.filled(2000, "x-padding: 0"))
  expect_plain_failure([raw_reply(200, head)])
}
