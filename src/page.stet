// One page of a service's workouts, and the JSON that it comes as.
import json { Json }
import time { Timestamp }
import ./version { Version }
import ./workout { Bpm, Key, Reading, Second, Tracker, Workout }

// `cursor` is the position before these workouts, and `next_cursor` the one after them. Only the
// first page may lack the one, and only the last page the other.
pub data Page {
  tracker: Tracker,
  cursor: Text?,
  workouts: List<Version>,
  next_cursor: Text?,
  has_more: Bool,
}

// Each workout is read by itself, so that a bad one doesn't spoil the page.
pub data PageJson is Json {
  workouts: List<json.RawJson>,
  next_cursor: json.RawJson?,
  has_more: Bool,
}

// An empty id is refused, since each workout that had it would replace the last.
type Id = Text where not it.is_empty(), "can't be empty"
data IdJson is Json { id: json.RawJson }

data WorkoutJson is Json {
  id: json.RawJson,
  start: Timestamp,
  end: Timestamp,
  heart_rate: List<ReadingJson?> = [],
}

// A sensor that has lost contact reports a bpm of 0 or null, or null in place of the reading.
data ReadingJson { time: Timestamp, bpm: json.Number? }

// Fails if the cursor isn't usable, or a workout's id, since the log couldn't name what was lost.
pub fn PageJson.to_page(self, tracker: Tracker, take cursor: Text?) -> Page {
  var next_cursor = if @next_cursor is some(sent) {
    read_exactly<Text?>(sent, "next_cursor")
  } else {
    none
  }

  if next_cursor == "" { next_cursor = none }
  if @has_more and next_cursor is none {
    fail json.Error { path: "", reason: "has more pages, but no next_cursor" }
  }

  var workouts = List<Version>()
  for position, sent in @workouts {
    workouts.push(read_version(sent, tracker) catch e {
      fail json.Error { ..e, path: "workouts[{position}].{e.path}".trim_suffix(".") }
    })
  }

  Page { tracker, cursor, workouts, next_cursor, has_more: @has_more }
}

fn read_version(sent: json.RawJson, tracker: Tracker) -> Version {
  workout = sent.decode<WorkoutJson>() catch e {
    key = read_key(sent.decode<IdJson>().id, tracker)
    return :unreadable(key, "{e.path} {e.reason.unquoted()}")
  }

  :readable(workout.to_workout(read_key(workout.id, tracker)))
}

fn read_key(id: json.RawJson, tracker: Tracker) -> Key {
  Key { tracker, id: read_exactly<Id>(id, "id") }
}

// `decode` alone takes half a surrogate pair for U+FFFD, so two strings could read alike.
fn read_exactly<T: Json + Owned>(sent: json.RawJson, path: Str) -> T {
  if json.has_lone_surrogate(sent.text()) {
    fail json.Error { path, reason: "has half of a surrogate pair" }
  }

  sent.decode<T>() catch e { fail json.Error { ..e, path } }
}

fn WorkoutJson.to_workout(self, key: Key) -> Workout {
  readings = @heart_rate.filter_map(reading => Reading {
    at: second_of(try reading?.time),
    bpm: try bpm_of(try reading?.bpm),
  })

  Workout(key, second_of(@start), second_of(@end), readings)
}

// Rounds down. The nearest float to 139.99… may be 140, so that's checked against the digits.
fn bpm_of(number: json.Number) -> Bpm? {
  if number.int() is some(whole) { return Bpm.of(whole) }

  nearest = try (try number.float()).to_int(low: 1)
  Bpm.of(if number.compare(json.Number.from_int(nearest)) == -1 { nearest - 1 } else { nearest })
}

fn second_of(timestamp: Timestamp) -> Second { timestamp.moment().seconds() }
