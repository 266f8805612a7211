// Workouts that can't be read or can't be true.
import json
import server/scenarios { CommandResult, Peers, read_file, run_command, set_peer, write_file }
import /src/first_release
import /src/workout as workouts { Key }
import ./helpers {
  Feeds, at, log_text, logged_zones, reading, readings_every, recorded, sessions, set_aside,
  sync_command, with_feeds, workout,
}

with scenarios, Peers = Feeds {}

const hour_in_zone_3 = "0:00 0:00 60:00 0:00 0:00, 0:00 unmeasured"

// ## Workouts that can't be read

test "a heart rate with a fraction is rounded down, and a negative one is ignored" {
  with_feeds(() => {
    readings = [reading(at("07:00:00"), "139.5"), reading(at("07:00:30"), "-1")]
    Peers.watch.pages = [[workout("a", "07:00:00", "07:01:00", readings)]]
    expect run_command(sync_command()).exit_code == 0
    expect sessions() == ["watch a: 0:00 1:00 0:00 0:00 0:00, 0:00 unmeasured"]
  })
}

test "a null in place of a reading is ignored, but a number there sets its workout aside" {
  with_feeds(() => {
    var readings = readings_every(5s, "07:00:00", "08:00:00", "150")
    readings[100] = "null"
    Peers.watch.pages = [
      [
        workout("a", "07:00:00", "08:00:00", readings),
        workout("b", "09:00:00", "10:00:00", ["null"]),
      ],
    ]
    run = run_command(sync_command())
    expect run.exit_code == 0 and run.stderr == ""
    expect sessions() == [
      "watch a: 0:00 0:00 60:00 0:00 0:00, 0:00 unmeasured",
      "watch b: 60:00 0:00 0:00 0:00 0:00, 60:00 unmeasured",
    ]

    Peers.watch.pages.push([workout("c", "11:00:00", "12:00:00", ["150"])])
    expect run_command(sync_command()).exit_code == 0 and set_aside() == ["watch c: unreadable"]
  })
}

const endless = `{"id": "x", "start": "2027-01-05T07:00:00Z", "end": null}`

fn without_end(id: Str) -> Text {
  json.object().put("id", id).put("start", at("07:00:00")).finish()
}

test "a workout with no end is set aside and reported once, and the rest of its page is used" {
  with_feeds(() => {
    Peers.watch.pages = [[endless, recorded("b", "09:00:00", "09:30:00", "130")]]
    run = run_command(sync_command())
    expect run.exit_code == 0
      and run.stdout == "watch: 2 workouts pulled\nstrap: 0 workouts pulled\n"
    expect run.stderr == "watch: workout x is set aside as unreadable: end is null\n"
    expect sessions() == ["watch b: 0:00 30:00 0:00 0:00 0:00, 0:00 unmeasured"]
    log = log_text()
    expect json.parse(log).at("workouts_set_aside").json()
      == `[{"service":"watch","id":"x","reason":"unreadable"}]`

    rerun = run_command(sync_command())
    expect rerun.exit_code == 0 and rerun.stderr == "" and log_text() == log
    expect Peers.watch.cursors == ["0", "1"]
  })
}

test "a workout's latest version replaces the old one, whichever of them is unreadable" {
  with_feeds(() => {
    Peers.watch.pages = [[endless, recorded("b", "09:00:00", "09:30:00", "130")]]
    expect run_command(sync_command()).exit_code == 0

    Peers.watch.pages.push([
      recorded("x", "07:00:00", "07:10:00", "150"),
      recorded("b", "09:00:00", "09:30:00", `"high"`),
    ])
    for _ in 0..2 {
      expect run_command(sync_command()).exit_code == 0
      expect sessions() == ["watch x: 0:00 0:00 10:00 0:00 0:00, 0:00 unmeasured"]
      expect set_aside() == ["watch b: unreadable"]
    }
  })
}

test "workouts that are set aside are listed with the watch's first, and then by their ids' bytes" {
  with_feeds(() => {
    Peers.watch.pages = [[without_end("w9"), without_end("w10")]]
    Peers.strap.pages = [[without_end("a")]]
    run = run_command(sync_command())
    expect run.exit_code == 0
      and run.stdout == "watch: 2 workouts pulled\nstrap: 1 workout pulled\n"
    expect sessions().is_empty()
    expect set_aside() == ["watch w10: unreadable", "watch w9: unreadable", "strap a: unreadable"]
  })
}

test "an unreadable version leaves the other service's workout of the same id in its session" {
  with_feeds(() => {
    Peers.watch.pages = [[recorded("a", "07:00:00", "08:00:00", "150")]]
    Peers.strap.pages = [[recorded("a", "07:30:00", "08:30:00", "170", step: 1s)]]
    expect run_command(sync_command()).exit_code == 0
    expect logged_zones() == ["90:00 = 0:00 0:00 30:00 60:00 0:00"]

    Peers.strap.pages.push([without_end("a")])
    expect run_command(sync_command()).exit_code == 0
    expect sessions() == ["watch a: {hour_in_zone_3}"] and set_aside() == ["strap a: unreadable"]
  })
}

test "a workout with no id stops its service at that page" {
  with_feeds(() => {
    nameless = `{"start": "2027-01-05T07:00:00Z", "end": "2027-01-05T07:30:00Z"}`
    Peers.watch.pages = [[workout("a", "09:00:00", "09:30:00"), nameless]]
    for _ in 0..2 {
      run = run_command(sync_command())
      expect run.exit_code == 1 and run.stderr.contains("workouts[1].id: ")
    }

    expect Peers.watch.cursors == ["0", "0"]
  })
}

// ## Half an emoji

// `id` is JSON.
fn named(id: Str, start: Str, end: Str) -> Text {
  recorded("?", start, end, "150").replace(`"?"`, id)
}

test "half an emoji in an id or a cursor stops its service before that page" {
  (first_id, second_id, cursor, place) = each(
    (`"run\ud83c"`, `"run\ud83d"`, `"2"`, "workouts[0].id"),
    (`"b"`, `"c"`, `"c\ud83c"`, "next_cursor"),
  )
  with_feeds(() => {
    second = [named(first_id, "09:00:00", "10:00:00"), named(second_id, "11:00:00", "11:30:00")]
    Peers.watch.pages = [[recorded("a", "07:00:00", "08:00:00", "150")], second]
    Peers.watch.bodies["1"] =
      "\{\"workouts\": [{second.join(", ")}], \"next_cursor\": {cursor}, \"has_more\": false\}"

    run = run_command(sync_command())
    expect run.exit_code == 1 and run.stdout.starts_with("watch: 1 workout pulled\n")
    expect run.stderr
      == "workout-sync: watch isn't up to date: {place}: the response isn't the expected JSON: has half of a surrogate pair\n"
    expect sessions() == ["watch a: {hour_in_zone_3}"] and set_aside().is_empty()
    expect run_command(sync_command()).exit_code == 1 and Peers.watch.cursors == ["0", "1", "1"]
  })
}

test "an id may have a whole emoji or a real U+FFFD, and an unused field half an emoji" {
  with_feeds(() => {
    Peers.watch.pages = [
      [
        named(`"run\ud83c\udfc3", "title": "Morning \ud83c"`, "07:00:00", "08:00:00"),
        named(`"run\ufffd"`, "09:00:00", "09:30:00"),
      ],
    ]
    expect run_command(sync_command()).exit_code == 0
    expect sessions() == [
      "watch run\u{1f3c3}: {hour_in_zone_3}",
      "watch run\u{fffd}: 0:00 0:00 30:00 0:00 0:00, 0:00 unmeasured",
    ]
  })
}

// ## Values that can't be true

test "a heart rate that's below 1 or above 300 is ignored" {
  with_feeds(() => {
    readings = [
      reading(at("07:00:00"), "139.5"),
      reading(at("07:00:30"), "-1"),
      reading(at("07:01:00"), "65535"),
      reading(at("07:01:30"), "300"),
      reading(at("07:01:45"), "301"),
    ]
    Peers.watch.pages = [[workout("a", "07:00:00", "07:02:00", readings)]]
    run = run_command(sync_command())
    expect run.exit_code == 0 and run.stderr == ""
    expect sessions() == ["watch a: 0:30 1:00 0:00 0:00 0:30, 0:30 unmeasured"]
    expect set_aside().is_empty()
  })
}

const earlier_sessions: List<Text> = [
  "watch a: 0:00 30:00 0:00 0:00 0:00, 0:00 unmeasured",
  "watch b: 0:00 30:00 0:00 0:00 0:00, 0:00 unmeasured",
]

test "a workout that starts in 1970 is set aside, and leaves earlier sessions as they were" {
  with_feeds(() => {
    Peers.watch.pages = [
      [
        recorded("a", "2027-01-03T07:00:00", "2027-01-03T07:30:00", "130"),
        recorded("b", "2027-01-04T07:00:00", "2027-01-04T07:30:00", "130"),
      ],
    ]
    Peers.strap.pages = [[workout("s", "1970-01-01T00:00:00", "07:10:00")]]
    run = run_command(sync_command())
    expect sessions() == earlier_sessions and set_aside() == ["strap s: too_long"]
    expect run == CommandResult {
      stdout: "watch: 2 workouts pulled\nstrap: 1 workout pulled\n",
      stderr: "strap: workout s is set aside as too_long: it lasts more than 7 days\n",
    }
  })
}

test "a workout may last 7 days, but not a second longer" {
  with_feeds(() => {
    Peers.watch.pages = [[workout("w", "07:00:00", "2027-01-12T07:00:00")]]
    Peers.strap.pages = [[workout("s", "07:00:00", "2027-01-12T07:00:01")]]
    expect run_command(sync_command()).exit_code == 0
    expect sessions() == ["watch w: 10080:00 0:00 0:00 0:00 0:00, 10080:00 unmeasured"]
    expect set_aside() == ["strap s: too_long"]
  })
}

test "a workout that's both too long and unreadable is unreadable" {
  (bpm, reason) = each((`"139"`, "unreadable"), ("139", "too_long"))
  with_feeds(() => {
    readings = [reading(at("07:00:00"), bpm)]
    Peers.watch.pages = [[workout("a", "07:00:00", "2027-01-13T07:00:00", readings)]]
    expect run_command(sync_command()).exit_code == 0 and set_aside() == ["watch a: {reason}"]
  })
}

// It has a reading of `bpm` every `step` seconds, or none if there's no step.
fn save_as_first_release(key: Key, start: Str, end: Str, step: Int? = none, bpm: Int = 130) {
  (first, past_last) = (at(start).seconds(), at(end).seconds())
  var readings = List<(Int, Int)>()
  if step is some(seconds) {
    for second in first..past_last by seconds { readings.push((second, bpm)) }
  }

  write_file(first_release.path(key), first_release.file(key, first, past_last, readings))
}

test "both limits apply to workouts that were saved without them, even if no service answers" {
  is_down = each(false, true)
  with_feeds(() => {
    for (id, day) in [("a", "2027-01-03"), ("b", "2027-01-04")] {
      save_as_first_release(Key { tracker: :watch, id }, "{day}T07:00:00", "{day}T07:30:00", 5)
    }

    save_as_first_release(Key { tracker: :watch, id: "c" }, "09:00:00", "09:01:00", 60, 65535)
    save_as_first_release(Key { tracker: :strap, id: "s" }, "1970-01-01T00:00:00", "07:10:00")
    if is_down {
      for name in ["watch", "strap"] { set_peer(name, :status(401)) }
    }

    run = run_command(sync_command())
    expect run.exit_code == Int(is_down) and not run.stderr.contains("set aside")
    expect sessions() == earlier_sessions + ["watch c: 1:00 0:00 0:00 0:00 0:00, 1:00 unmeasured"]
    expect set_aside() == ["strap s: too_long"]
  })
}

// ## Any history of good and bad workouts

type Field = start | end | heart_rate | reading | time | bpm

// No field can have one of these values.
table Junk | json: Str {
  word     | `"high"`
  digits   | `"139"`
  nan      | `"NaN"`
  no_date  | `"2027-02-30T07:00:00Z"`
  truth    | `true`
  list     | `[[1]]`
  object   | `{"a": 1, "a": 2}`
}

type Service = watch | strap
type Id = a | b | c
type Minute = Int where 0 <= it <= 9

table Length  | seconds: Int {
  short       | 120
  zero        | 0
  backward    | -1_000_000
  week        | 604_800
  over_a_week | 604_801
  decades     | 1_800_000_000
}

// A version of a workout.
data Draft {
  service: Service,
  id: Id,
  minute: Minute,
  length: Length = :short,
  flaw: (Field, Junk)?,
}

fn Draft.name(self) -> Text { "{@service.name} {@id.name}" }

fn Draft.reason(self) -> Text? {
  if @flaw is not none { return "unreadable" }
  if @length is :over_a_week | :decades { "too_long" } else { none }
}

fn Draft.value(self, field: Field, sound: Str) -> Text {
  if @flaw is some((flawed, junk)) and flawed == field { junk.json } else { sound }
}

fn Draft.json(self) -> Text {
  began = at("07:00:00") + 1m * @minute
  time = @value(:time, json.encode(began))
  reading = @value(:reading, "\{\"time\": {time}, \"bpm\": {@value(:bpm, "150")}\}")
  members = [
    "\"start\": {@value(:start, json.encode(began))}",
    "\"end\": {@value(:end, json.encode(began + 1s * @length.seconds))}",
    "\"heart_rate\": {@value(:heart_rate, "[{reading}]")}",
    "\"id\": \"{@id.name}\"",
  ]
  "\{{members.join(", ")}\}"
}

fn add_pages(drafts: [Draft]) {
  Peers.watch.pages.push(drafts.filter(draft => draft.service is :watch).map(draft => draft.json()))
  Peers.strap.pages.push(drafts.filter(draft => draft.service is :strap).map(draft => draft.json()))
}

// Each run pulls one page from each service.
fn check_history(runs: [List<Draft>]) {
  with_feeds(() => {
    var latest = Map<Text, Draft>()
    for drafts in runs {
      add_pages(drafts)
      run = run_command(sync_command())
      bad = drafts.filter(draft => draft.reason() is not none)
      expect run.exit_code == 0 and run.stderr.count("\n") == bad.size
      for draft in bad {
        expect run.stderr.contains("{draft.service.name}: workout {draft.id.name} is set aside")
      }

      for draft in drafts { latest[draft.name()] = draft }
      expect set_aside()
        == latest.values()
          .sorted_by(draft => (Int(draft.service), draft.id.name))
          .filter_map(draft => "{draft.name()}: {try draft.reason()}")
    }

    // A new folder that gets only the other workouts has the same sessions.
    if runs.is_empty() { return }
    (Peers.watch.pages, Peers.strap.pages) = ([], [])
    add_pages(latest.values().filter(draft => draft.reason() is none))
    expect run_command(sync_command("others")).exit_code == 0
    expect sessions_in("data") == sessions_in("others")
  })
}

fn sessions_in(folder: Str) -> Text {
  log = json.parse(read_file("{folder}/log.json") else panic("there's no log"))
  log.at("sessions").json()
}

test "whichever field of a workout is junk, that workout alone is set aside" {
  good = Draft { service: :watch, id: :a, minute: 0, flaw: none }
  bad = Draft { ..good, id: :b, minute: 1, flaw: (each(Field.all), each(Junk.all)) }
  check_history([[good, bad, Draft { ..good, id: :c, minute: 2 }]])
}

test "in any history, each bad workout is reported and listed, and changes no session" (
  runs: List<List<Draft>>,
) {
  check_history(runs)
}

// ## Faults

test "whatever fails, a position passes a bad workout only once it's listed and reported" {
  set_time_limit(120s)
  with_feeds(() => {
    Peers.watch.pages = [[workout("x", "07:00:00", "07:10:00")]]
    expect run_command(sync_command()).exit_code == 0

    Peers.watch.pages.push([endless, workout("y", "1970-01-01T00:00:00", "07:10:00")])
    listed: List<Text> = ["watch x: unreadable", "watch y: too_long"]
    run = simulate(() => run_command(sync_command()))
    if read_file("data/watch/position.json") != `{"cursor":"1"}` {
      expect set_aside() == listed and sessions().is_empty()
      expect run.stderr.contains("workout x is set aside")
        and run.stderr.contains("workout y is set aside")
    }

    expect run_command(sync_command()).exit_code == 0
    expect set_aside() == listed and sessions().is_empty()
  })
}
