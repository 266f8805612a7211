import ./samples { steady, with_gap }
import ./session { merge }
import ./workout { Reading }

fn merged(first: Workout, second: Workout) -> Summary {
  summarize(merge(Session.of(first), Session.of(second)), 200)
}

test "time that two trackers recorded is counted once, from the denser" {
  watch = steady(:watch, "w", 0, 1800, step: 5, bpm: 130)
  strap = steady(:strap, "s", 600, 2400, bpm: 165)
  summary = merged(watch, strap)
  expect summary.zone_seconds == [0, 600, 0, 1800, 0] and summary.unmeasured_seconds == 0
  expect summary.heart_rate_from
    == [Span { key: watch.key, start: 0, end: 600 }, Span { key: strap.key, start: 600, end: 2400 }]
}

test "a reading holds until the next, and the first also stands for the time before it" {
  readings = [(10, 150), (30, 185), (35, 125)].map(((at, bpm)) => Reading { at, bpm })
  workout = Workout(Key { tracker: :watch, id: "w" }, 0, 500, readings)
  expect summarize(Session.of(workout), 200).zone_seconds == [0, 465, 30, 0, 5]
}

test "a stream that takes over starts from its latest reading" {
  readings = [(0, 150), (20, 185), (50, 125)].map(((at, bpm)) => Reading { at, bpm })
  watch = Workout(Key { tracker: :watch, id: "w" }, 0, 60, readings)
  expect merged(watch, steady(:strap, "s", 0, 40)).zone_seconds == [40, 10, 0, 0, 10]
}

test "time with no readings is in zone 1, and is reported as unmeasured" {
  summary =
    merged(steady(:watch, "w", 20, 40, bpm: 190), with_gap(steady(:strap, "s", 0, 50), 0, 50))
  expect summary.zone_seconds == [30, 0, 0, 0, 20] and summary.unmeasured_seconds == 30
  expect summary.heart_rate_from.map(span => (span.start, span.end)) == [(20, 40)]
}

test "a workout that lasts for thousands of years adds up too" {
  workout = steady(:watch, "w", -60_000_000_000, 250_000_000_000, step: 100_000_000_000)
  expect summarize(Session.of(workout), 200).zone_seconds == [310_000_000_000, 0, 0, 0, 0]
}
