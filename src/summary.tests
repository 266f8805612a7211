import ./samples { steady, with_gap }
import ./session { merge }
import ./workout { Reading, Tracker }

fn merged(first: Workout, second: Workout) -> Summary {
  summarize(merge(Session.of(first), Session.of(second)), 200)
}

test "time that two trackers recorded is counted once, from the denser" {
  watch = steady(:watch, "w", 0, 1800, step: 5, bpm: 130)
  strap = steady(:strap, "s", 600, 2400, bpm: 165)
  summary = merged(watch, strap)
  expect summary.zone_seconds == [0, 600, 0, 1800, 0] and summary.unmeasured_seconds == 0
  expect summary.heart_rate_from
    == [Span { key: watch.key, start: 0, end: 600 }, Span { key: strap.key, start: 600, end: 2400 }]
}

test "a reading holds until the next or for a minute, and the first stands for the time before it" {
  readings = [(10, 150), (30, 185), (35, 125)].map(((at, bpm)) => Reading { at, bpm })
  workout = Workout(Key { tracker: :watch, id: "w" }, 0, 500, readings)
  expect summarize(Session.of(workout), 200).zone_seconds == [405, 60, 30, 0, 5]
}

test "a stream that takes over starts from its latest reading" {
  readings = [(0, 150), (20, 185), (50, 125)].map(((at, bpm)) => Reading { at, bpm })
  watch = Workout(Key { tracker: :watch, id: "w" }, 0, 60, readings)
  expect merged(watch, steady(:strap, "s", 0, 40)).zone_seconds == [40, 10, 0, 0, 10]
}

test "time with no readings is in zone 1, and is reported as unmeasured" {
  summary =
    merged(steady(:watch, "w", 20, 40, bpm: 190), with_gap(steady(:strap, "s", 0, 50), 0, 50))
  expect summary.zone_seconds == [30, 0, 0, 0, 20] and summary.unmeasured_seconds == 30
  expect summary.heart_rate_from.map(span => (span.start, span.end)) == [(20, 40)]
}

test "a workout that lasts for thousands of years adds up too" {
  workout = steady(:watch, "w", -60_000_000_000, 250_000_000_000, step: 100_000_000_000)
  expect summarize(Session.of(workout), 200).zone_seconds == [310_000_000_000, 0, 0, 0, 0]
}

// ## Trackers that lose contact, or read seldom

const hour = 3600

// A workout from 0 to `end`, with a time and a heart rate for each reading.
fn with_readings(tracker: Tracker, end: Second, readings: [(Int, Int)]) -> Workout {
  Workout(Key { tracker, id: "a" }, 0, end, readings.map(((at, bpm)) => Reading { at, bpm }))
}

fn slipped_strap() -> Workout { with_gap(steady(:strap, "s", 0, hour, bpm: 185), 300, hour) }

fn alone(workout: Workout) -> Summary { summarize(Session.of(workout), 200) }

fn Summary.sources(self) -> List<(Tracker, Int, Int)> {
  @heart_rate_from.map(span => (span.key.tracker, Int(span.start), Int(span.end)))
}

test "a strap that slips off measures only a minute from its last reading" {
  summary = alone(slipped_strap())
  expect summary.zone_seconds == [3241, 0, 0, 0, 359] and summary.unmeasured_seconds == 3241
  expect summary.sources() == [(:strap, 0, 359)]
}

test "a watch takes over from a strap that slips off" {
  summary = merged(slipped_strap(), steady(:watch, "w", 0, hour, step: 5, bpm: 130))
  expect summary.zone_seconds == [0, 3301, 0, 0, 299] and summary.unmeasured_seconds == 0
  expect summary.sources() == [(:strap, 0, 299), (:watch, 299, hour)]
}

test "a strap that's put on for the last minute measures only that minute" {
  summary = alone(with_gap(steady(:strap, "s", 0, hour, bpm: 165), 0, 3540))
  expect summary.zone_seconds == [3540, 0, 0, 60, 0] and summary.unmeasured_seconds == 3540
  expect summary.sources() == [(:strap, 3540, hour)]
}

test "readings 60 seconds apart leave no time unmeasured, and 61 apart leave a second" {
  summary = alone(with_readings(:watch, 240, [(60, 130), (120, 150), (181, 170)]))
  expect summary.zone_seconds == [1, 120, 60, 59, 0] and summary.unmeasured_seconds == 1
  expect summary.sources() == [(:watch, 0, 180), (:watch, 181, 240)]
}

test "a first reading that comes after 61 seconds stands for none of them" {
  summary = alone(with_readings(:watch, 120, [(61, 130)]))
  expect summary.zone_seconds == [61, 59, 0, 0, 0] and summary.unmeasured_seconds == 61
  expect summary.sources() == [(:watch, 61, 120)]
}

test "a strap whose reading has run out doesn't win a tie with a watch whose reading holds" {
  summary = merged(with_readings(:strap, 200, [(0, 185)]), with_readings(:watch, 200, [(30, 130)]))
  expect summary.zone_seconds == [110, 60, 0, 0, 30] and summary.unmeasured_seconds == 110
  expect summary.sources() == [(:strap, 0, 30), (:watch, 30, 90)]
}
