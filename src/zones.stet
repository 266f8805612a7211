// The five heart-rate zones, and the time that a workout spends in each.
import ./workout { Bpm, Second, Workout }

pub type MaxBpm = Int where 1 <= it <= 300

// Zone 1 is at position 0.
pub type Zone = Int where 0 <= it < 5
pub type ZoneSeconds = [Int; 5]

const lowest_percents = [60, 70, 80, 90]

pub fn zone_of(bpm: Bpm, max_bpm: MaxBpm) -> Zone {
  // Zone 2 starts at 60% of the maximum, and each later one 10% higher.
  claim result == 0 or bpm * 100 >= max_bpm * (50 + 10 * result)
  claim result == 4 or bpm * 100 < max_bpm * (60 + 10 * result)

  lowest_percents.count(percent => bpm >= (max_bpm * percent).ceil_div(100))
}

// Adds the time from `start` to `end`. Each second goes by the latest reading, or by the workout's
// first if there's none yet.
pub fn add_time(
  edit seconds: ZoneSeconds,
  workout: Workout,
  start: Second,
  end: Second,
  max_bpm: MaxBpm,
) {
  require start < end
  proved require every second in start..end { workout.has_heart_rate_at(second) }
  claim seconds.sum() == (old seconds).sum() + end - start
  claim every zone in 0..5 { seconds[zone] >= (old seconds)[zone] }

  earlier = workout.readings.partition_point(reading => reading.at < start)
  var bpm = workout.readings[max(earlier - 1, 0)].bpm, since = start
  readings = workout.readings_between(start, end)
  for done, reading in readings {
    invariant since == if done == 0 { start } else { readings[done - 1].at }

    seconds[zone_of(bpm, max_bpm)] += reading.at - since
    (bpm, since) = (reading.bpm, reading.at)
  }

  seconds[zone_of(bpm, max_bpm)] += end - since
}

test "each zone starts exactly at its share of the maximum" {
  expect [1, 119, 120, 139, 140, 159, 160, 179, 180, 999].map(bpm => zone_of(bpm, 200))
    == [0, 0, 1, 1, 2, 2, 3, 3, 4, 4]
  expect (zone_of(110, 185), zone_of(111, 185), zone_of(129, 185), zone_of(130, 185))
    == (0, 1, 1, 2)
  expect zone_of(Int.max_value(), 200) == 4
}
