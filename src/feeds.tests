// Tracker services that send whatever JSON a test gives them, for the real main to sync.
import json
import time
import server/scenarios { FakeResponse, PeerRequest, Peers, peer_address, read_file }
import ./main

// A page is a list of workouts, and a cursor is the number of pages before it.
pub data Feed {
  pages: List<List<Text>> = [],
  refused_page: Int? = none,  // A request with this cursor gets a 401.
  // A request with one of these cursors gets that in place of a page.
  bodies: Map<Int, Text> = Map(),
  heard: List<MonotonicTime> = [],
  cursors: List<Text> = [],
}

// A command that starts with this gets `wrong_watch` from the watch's service.
pub const wrong_account = "WATCH_TOKEN=placeholder-wrong"

pub shared data Feeds { watch: Feed = Feed {}, strap: Feed = Feed {}, wrong_watch: Feed = Feed {} }

pub Feeds is Peers {
  fn respond(edit self, request: PeerRequest) -> FakeResponse {
    is_wrong = request.header("authorization") == "Bearer placeholder-wrong"
    edit feed = if is_wrong {
      @wrong_watch
    } else if request.peer == "watch" {
      @watch
    } else {
      @strap
    }

    cursor = request.query.get("cursor") else "0"
    feed.heard.push(Clock.monotonic())
    feed.cursors.push(cursor)

    first = cursor.to_int() else panic("the cursor isn't one of this service's")
    if feed.refused_page == first { return FakeResponse { status: 401 } }
    if feed.bodies.get(first) is some(sent) { return FakeResponse { body: sent } }
    next = min(first + 1, feed.pages.size)
    body = json.object()
      .raw_list("workouts", feed.pages[first..next].flat_map(page => page))
      .put("next_cursor", "{next}")
      .put("has_more", next < feed.pages.size)
    FakeResponse { body: body.finish() }
  }
}

pub fn with_feeds(story: fn()) {
  settings: [Str] = [
    "WATCH_URL={peer_address("watch")}",
    "WATCH_TOKEN=placeholder-watch",
    "STRAP_URL={peer_address("strap")}",
    "STRAP_TOKEN=placeholder-strap",
  ]
  scenarios.run(main.main, autostart: false, settings: settings, story)
}

// ## Writing workouts

// A time such as "07:00:00" is on 2027-01-05, unless it has a date in front.
pub fn at(clock: Str) -> Moment {
  text = if clock.has('T') { "{clock}Z" } else { "2027-01-05T{clock}Z" }
  time.parse(text) else panic("it isn't a time")
}

// `bpm` is JSON.
pub fn reading(when: Moment, bpm: Str) -> Text {
  json.object().put("time", when).finish().trim_suffix("\}") + ", \"bpm\": {bpm}\}"
}

pub fn workout(id: Str, start: Str, end: Str, readings: [Text] = []) -> Text {
  json.object()
    .put("id", id)
    .put("start", at(start))
    .put("end", at(end))
    .raw_list("heart_rate", readings)
    .finish()
}

pub fn readings_every(step: Duration, start: Str, end: Str, bpm: Str) -> List<Text> {
  count = (at(end) - at(start)).seconds() / step.seconds()
  List.filled_by(count, i => reading(at(start) + step * i, bpm))
}

// It has a reading every 5 seconds.
pub fn steady(id: Str, start: Str, end: Str, bpm: Str) -> Text {
  workout(id, start, end, readings_every(5s, start, end, bpm))
}

// ## Reading the log

pub fn log_text() -> Text { read_file("data/log.json") else panic("there's no log") }

// Returns each session's workouts, its minutes in each zone, and its unmeasured minutes.
pub fn sessions() -> List<Text> {
  log = json.parse(log_text())
  var lines = List<Text>()
  for session in log.at("sessions").items() {
    names = session.at("workouts").list(f: entry => name_of(entry))
    zones = session.at("zone_minutes").decode<List<Text>>()
    unmeasured = session.at("unmeasured_minutes").text()
    lines.push("{names.join(", ")}: {zones.join(" ")}, {unmeasured} unmeasured")
  }

  lines
}

pub fn set_aside() -> List<Text> {
  log = json.parse(log_text())
  log.at("workouts_set_aside").list(f: entry => "{name_of(entry)}: {entry.at("reason").text()}")
}

fn name_of(entry: json.Node) -> Text { "{entry.at("service").text()} {entry.at("id").text()}" }
