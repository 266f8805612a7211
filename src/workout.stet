// A workout as one tracker service recorded it.
import json { Json }

pub type Tracker = watch | strap
pub Tracker is Json

// A time, in whole seconds since the start of 1970. The range is that of a Moment.
pub type Second = Int where -576_460_752_304 <= it <= 576_460_752_303

pub type Bpm = Int where 1 <= it <= 300

// The most seconds that a reading holds for.
pub const longest_hold = 60

pub data Reading { at: Second, bpm: Bpm }
pub Reading is Ordered

// An id is only unique within its service.
pub data Key { tracker: Tracker, id: Text }

// A workout lasts from `start` up to, but not including, `end`.
pub data Workout { start: Second, end: Second, key: Key, readings: List<Reading> }
  where every i in 1..readings.size { readings[i - 1].at < readings[i].at }

// Puts the readings in order, and keeps only the first for each second of the workout.
pub fn Workout.new(take key: Key, start: Second, end: Second, readings: [Reading]) -> Workout {
  claim result.key == old key and result.start == start and result.end == end
  claim every reading in result.readings { readings.has(reading) and start <= reading.at < end }
  claim every reading in readings {
    if start <= reading.at < end { result.readings.any(kept => kept.at == reading.at) }
  }

  var kept = readings.filter(reading => start <= reading.at < end)
  kept.sort_by(reading => reading.at)
  kept.dedup_by(reading => reading.at)
  Workout { start, end, key, readings: kept }
}

pub fn Workout.has_length(self) -> Bool { @start < @end }

// A reading holds for 60 seconds at most. The first also stands for the time before it, if that's
// 60 seconds or less.
pub spec fn Workout.has_heart_rate_at(self, second: Int) -> Bool {
  @start <= second < @end
    and ((any reading in @readings { reading.at <= second < reading.at + 60 })
      or (@readings.size > 0 and second < @readings[0].at <= @start + 60))
}

pub fn Workout.is_measuring(self, second: Second) -> Bool {
  claim result == @has_heart_rate_at(second)

  if second < @start or @end <= second or @readings.is_empty() { return false }
  so_far = @readings.partition_point(reading => reading.at <= second)
  if so_far == 0 { return @readings[0].at - @start <= longest_hold }
  second - @readings[so_far - 1].at < longest_hold
}

pub fn Workout.readings_between(self, start: Second, end: Second) -> [Reading] {
  require start <= end
  claim every reading in result { start <= reading.at < end }
  claim every i in 1..result.size { result[i - 1].at < result[i].at }
  claim result.size == @readings.count(reading => start <= reading.at < end)

  first = @readings.partition_point(reading => reading.at < start)
  past_last = @readings.partition_point(reading => reading.at < end)
  @readings[first..past_last]
}

// Orders workouts by time, and then by all of their other fields, so that two that differ never
// tie.
pub fn Workout.sort_key(self) -> (Int, Int, Int, Str, [Reading]) {
  (@start, @end, Int(@key.tracker), @key.id[..], @readings[..])
}

test "of two readings in one second, the first is kept, whether it's the lower or the higher" {
  readings = [(10, 150), (11, 90), (10, 100), (11, 95)].map(((at, bpm)) => Reading { at, bpm })
  expect Workout(Key { tracker: :watch, id: "a" }, 10, 20, readings).readings == readings[..2]
}

test "readings are put in order, with one for each second of the workout" {
  readings =
    [(12, 120), (9, 90), (10, 100), (12, 125), (20, 200)].map(((at, bpm)) => Reading { at, bpm })
  expect Workout(Key { tracker: :watch, id: "a" }, 10, 20, readings).readings
    == [Reading { at: 10, bpm: 100 }, Reading { at: 12, bpm: 120 }]
}
