// The tests in this folder run the real main on a simulated machine, with a file for each subject.
// This one has all that they share. A test starts `with_feeds`, gives the services their pages,
// runs `sync_command()`, and reads the log or compares the disk.
import json
import time
import server/scenarios {
  Behavior, FakeResponse, PeerRequest, Peers, main_host, peer_address, read_file,
}
import /src/main

with scenarios, Peers = Feeds {}

// ## The fake services

// They send whatever JSON a test gives them, and check each request's route, token and allowance.

// The services have their own type for this, so that they share no code with what they judge.
pub data Quota { requests: Int, window: Duration }

// A page is a list of workouts, and a cursor is the number of pages before it.
pub data Feed {
  pages: List<List<Text>> = [],
  allowance: Quota = Quota { requests: 1000, window: 1s },
  refused_page: Int? = none,  // A request with this cursor gets a 401.
  // A request with one of these cursors gets that in place of a page. The first has "0".
  bodies: Map<Text, Text> = Map(),
  heard: List<MonotonicTime> = [],
  cursors: List<Text> = [],
}

// `wrong_watch` is someone else's account at the watch's service.
pub shared data Feeds { watch: Feed = Feed {}, strap: Feed = Feed {}, wrong_watch: Feed = Feed {} }

pub Feeds is Peers {
  fn respond(edit self, request: PeerRequest) -> FakeResponse {
    expect request.route == ["GET", "workouts"]
    token = request.header("authorization")
    if request.peer == "watch" and token == "Bearer placeholder-wrong" {
      return @wrong_watch.respond(request)
    }

    expect token == "Bearer placeholder-{request.peer}"
    if request.peer == "watch" { @watch.respond(request) } else { @strap.respond(request) }
  }
}

fn Feed.respond(edit self, request: PeerRequest) -> FakeResponse {
  now = Clock.monotonic()  // A service's clock doesn't jump when the program's does.
  @heard.push(now)
  expect @heard.count(earlier => earlier >= now - @allowance.window) <= @allowance.requests

  cursor = request.query.get("cursor") else "0"
  @cursors.push(cursor)
  if @bodies.get(cursor) is some(sent) { return FakeResponse { body: sent } }

  first = cursor.to_int() else panic("the cursor isn't one of this service's")
  if @refused_page == first { return FakeResponse { status: 401 } }
  next = min(first + 1, @pages.size)
  workouts = @pages[first..next].flat_map(page => page)
  FakeResponse { body: page_json(workouts, "{next}", has_more: next < @pages.size) }
}

pub fn page_json(workouts: [Text], next_cursor: Str, has_more: Bool) -> Text {
  json.object()
    .raw_list("workouts", workouts)
    .put("next_cursor", next_cursor)
    .put("has_more", has_more)
    .finish()
}

pub fn with_feeds(story: fn()) {
  settings: [Str] = [
    "WATCH_URL={peer_address("watch")}",
    "WATCH_TOKEN=placeholder-watch",
    "STRAP_URL={peer_address("strap")}",
    "STRAP_TOKEN=placeholder-strap",
  ]
  scenarios.run(main.main, autostart: false, settings: settings, story)
}

// Pass this to `set_peer_behavior`, to have a service answer every request with a 429.
pub fn asks_to_wait(retry_after: Str) -> Behavior {
  Behavior { response: :status(429), headers: [("retry-after", retry_after)] }
}

// ## The command line

// A sync is given the allowances that the services are checking.
pub fn sync_command(
  folder: Str = "data",
  max_bpm: Int? = 200,
  wrong_account: Bool = false,
) -> Text {
  watch = if wrong_account { Peers.wrong_watch.allowance } else { Peers.watch.allowance }
  var words: List<Text> = [folder]
  for (name, allowance) in [("watch", watch), ("strap", Peers.strap.allowance)] {
    words.push("--{name}-allowance {allowance.requests}/{allowance.window}")
  }

  if max_bpm is some(bpm) { words.push("--max-heart-rate {bpm}") }
  if wrong_account { words.insert(0, "WATCH_TOKEN=placeholder-wrong") }
  words.join(" ")
}

// What each kind of run adds to the command.
pub const either_kind: [Str] = ["", "--dry-run"]

// ## Writing workouts

// A time such as "07:00:00" is on 2027-01-05, unless it has a date in front.
pub fn at(clock: Str) -> Moment {
  text = if clock.has('T') { "{clock}Z" } else { "2027-01-05T{clock}Z" }
  time.parse(text) else panic("it isn't a time")
}

// `bpm` is JSON.
pub fn reading(when: Moment, bpm: Str) -> Text {
  json.object().put("time", when).finish().trim_suffix("\}") + ", \"bpm\": {bpm}\}"
}

pub fn workout(id: Str, start: Str, end: Str, readings: [Text] = []) -> Text {
  json.object()
    .put("id", id)
    .put("start", at(start))
    .put("end", at(end))
    .raw_list("heart_rate", readings)
    .finish()
}

pub fn readings_every(step: Duration, start: Str, end: Str, bpm: Str) -> List<Text> {
  count = (at(end) - at(start)).seconds() / step.seconds()
  List.filled_by(count, i => reading(at(start) + step * i, bpm))
}

// A workout that reads `bpm` every `step`.
pub fn recorded(id: Str, start: Str, end: Str, bpm: Str, step: Duration = 5s) -> Text {
  workout(id, start, end, readings_every(step, start, end, bpm))
}

// ## A busy morning

// Each service has two pages, and the first two workouts overlap. The allowances are so small that
// a sync waits 3 minutes for the strap's second page, and the next sync waits for both services.
pub fn with_busy_morning(story: fn()) {
  Peers.watch = Feed {
    allowance: Quota { requests: 2, window: 10m },
    pages: [
      [recorded("run", "07:00:00", "07:30:00", "130", step: 5m)],
      [recorded("walk", "09:00:00", "09:20:00", "95", step: 5m)],
    ],
  }

  Peers.strap = Feed {
    allowance: Quota { requests: 1, window: 3m },
    pages: [
      [recorded("gym", "07:10:00", "07:45:00", "165", step: 1m)],
      [recorded("bike", "10:20:00", "10:25:00", "185", step: 1m)],
    ],
  }

  with_feeds(story)
}

// What `logged_zones` gives once that's synced. The watch reads every five minutes, so it measures
// only one minute in five.
pub const morning_zones: List<Text> = [
  "45:00 = 8:00 2:00 0:00 35:00 0:00",
  "20:00 = 20:00 0:00 0:00 0:00 0:00",
  "5:00 = 0:00 0:00 0:00 0:00 5:00",
]

// ## Reading the log

pub fn log_text() -> Text { read_file("data/log.json") else panic("there's no log") }

// Returns each session's workouts, its minutes in each zone, and its unmeasured minutes.
pub fn sessions() -> List<Text> {
  log = json.parse(log_text())
  var lines = List<Text>()
  for session in log.at("sessions").items() {
    names = session.at("workouts").list(f: entry => name_of(entry))
    zones = session.at("zone_minutes").decode<List<Text>>()
    unmeasured = session.at("unmeasured_minutes").text()
    lines.push("{names.join(", ")}: {zones.join(" ")}, {unmeasured} unmeasured")
  }

  lines
}

// Returns each session's length, and its minutes in each zone.
pub fn logged_zones() -> List<Text> {
  log = json.parse(read_file("data/log.json") else return [])
  var lines = List<Text>()
  for session in log.at("sessions").items() {
    lines.push(
      "{session.at("minutes").text()} = {session.at("zone_minutes").decode<List<Text>>().join(" ")}"
    )
  }

  lines
}

// Returns which workout's heart rates were used when, in every session.
pub fn heart_rate_sources() -> List<Text> {
  var lines = List<Text>()
  for session in json.parse(log_text()).at("sessions").items() {
    for span in session.at("heart_rate_from").items() {
      lines.push("{name_of(span)} {span.at("start").text()} {span.at("end").text()}")
    }
  }

  lines
}

pub fn set_aside() -> List<Text> {
  log = json.parse(log_text())
  log.at("workouts_set_aside").list(f: entry => "{name_of(entry)}: {entry.at("reason").text()}")
}

fn name_of(entry: json.Node) -> Text { "{entry.at("service").text()} {entry.at("id").text()}" }

// ## Comparing the disk

// The name of each folder, and each file's name and bytes.
pub data Snapshot { folders: Set<Text>, files: Map<Text, List<u8>> }

// It has what's on the disk with a name that starts with `under`.
pub fn snapshot(under: Str = "") -> Snapshot {
  var found = main_host()
    .edit_disk(disk => Snapshot { folders: Set.of(disk.folders.keys()), files: disk.files })
  found.folders.retain(name => name.starts_with(under))
  found.files.retain((name, _) => name.starts_with(under))
  found
}

// Every file but the records of requests.
pub fn Snapshot.without_ledgers(take self) -> Map<Text, List<u8>> {
  var files = take @files
  files.retain((name, _) => not name.contains("-requests.json"))
  files
}
