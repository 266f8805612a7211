// One page of a service's workouts, and the JSON that it comes as.
import json { Json }
import time { Timestamp }
import ./workout { Bpm, Key, Reading, Second, Tracker, Workout }

// `cursor` is the position before these workouts, and `next_cursor` the one after them. Only the
// first page may lack the one, and only the last page the other.
pub data Page {
  tracker: Tracker,
  cursor: Text?,
  workouts: List<Workout>,
  next_cursor: Text?,
  has_more: Bool,
}

pub data PageJson is Json { workouts: List<WorkoutJson>, next_cursor: Text?, has_more: Bool }
  where not has_more or (next_cursor is some(cursor) and not cursor.is_empty()),
    "has more pages, but no next_cursor"

// An empty id is refused, since each workout that had it would replace the last.
type Id = Text where not it.is_empty(), "can't be empty"
type PulseJson = Int where it >= 0

data WorkoutJson { id: Id, start: Timestamp, end: Timestamp, heart_rate: List<ReadingJson> = [] }

// A sensor that has lost contact reports 0 or null.
data ReadingJson { time: Timestamp, bpm: PulseJson? }

pub fn PageJson.to_page(self, tracker: Tracker, take cursor: Text?) -> Page {
  Page {
    tracker,
    cursor,
    workouts: @workouts.map(workout => workout.to_workout(tracker)),
    next_cursor: if @next_cursor == "" { none } else { @next_cursor },
    has_more: @has_more,
  }
}

fn WorkoutJson.to_workout(self, tracker: Tracker) -> Workout {
  readings = @heart_rate.filter_map(reading => Reading {
    at: second_of(reading.time),
    bpm: try Bpm.of(try reading.bpm),
  })

  Workout(Key { tracker, id: @id }, second_of(@start), second_of(@end), readings)
}

fn second_of(timestamp: Timestamp) -> Second { timestamp.moment().seconds() }
