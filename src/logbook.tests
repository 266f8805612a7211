import ./figures { Figures, Timeline }
import ./samples { steady }
import ./workout { Reading, Tracker }

// Asks for the log after each workout, so that a summary that's kept for too long would show.
fn log_of(workouts: [Workout]) -> Log {
  var logbook = Logbook(200)
  for workout in workouts {
    logbook.put(:readable(workout))
    _ = logbook.log()
  }

  logbook.log()
}

fn times(log: Log) -> List<(Int, Int)> {
  log.sessions.map(session => (Int(session.start), Int(session.end)))
}

test "a workout joins all of the sessions that it overlaps, and none that it only touches" {
  apart = [steady(:watch, "c", 90, 120), steady(:watch, "a", 0, 30), steady(:watch, "b", 60, 90)]
  expect times(log_of(apart)) == [(0, 30), (60, 90), (90, 120)]
  expect times(log_of(apart[..] + [steady(:strap, "a", 29, 61)])) == [(0, 90), (90, 120)]
}

test "a workout that's sent again replaces its old version, which can split a session" {
  joined = [steady(:watch, "a", 0, 30), steady(:watch, "b", 60, 90), steady(:strap, "s", 20, 70)]
  expect log_of(joined[..] + joined) == log_of(joined)
  expect times(log_of(joined[..] + [steady(:strap, "s", 20, 40)])) == [(0, 40), (60, 90)]
}

test "a workout with no length is listed, but is in no session" {
  tap = steady(:watch, "tap", 10, 10)
  backward = steady(:watch, "backward", 20, 5)
  log = log_of([backward, steady(:strap, "s", 0, 30), tap])
  expect times(log) == [(0, 30)] and log.without_length == [Span.of(tap), Span.of(backward)]
}

// ## A model, which goes second by second

// Times are in steps of 20 seconds, so that workouts often overlap, touch and have long gaps. A
// reading may be a second late, which makes gaps of 59 and 61 seconds too.
type Tick = Int where 0 <= it <= 12
type Id = a | b | c
type Pulse = Int where 100 <= it <= 200
type Lag = Int where 0 <= it <= 1
data Draft { tracker: Tracker, id: Id, start: Tick, end: Tick, readings: List<(Tick, Lag, Pulse)> }

fn Draft.workout(self) -> Workout {
  readings = @readings.map(((tick, lag, bpm)) => Reading { at: tick * 20 + lag, bpm })
  Workout(Key { tracker: @tracker, id: @id.name }, @start * 20, @end * 20, readings)
}

fn latest_versions(workouts: [Workout]) -> List<Workout> {
  Map.of(workouts, workout => (workout.key, copy workout)).values()
}

fn model_bpm(workout: Workout, second: Int) -> Int? {
  if not (workout.start <= second < workout.end) { return none }
  if workout.readings.last_where(reading => reading.at <= second) is some(latest) {
    return if second - latest.at < 60 { latest.bpm } else { none }
  }

  first = try workout.readings.first()
  if first.at - workout.start <= 60 { first.bpm } else { none }
}

fn is_cut(workouts: [Workout], second: Int) -> Bool {
  workouts.any(workout => {
    marks =
      [Int(workout.start)] + workout.readings.map(reading => Int(reading.at)) + [Int(workout.end)]
    for i in 1..marks.size {
      if marks[i] - marks[i - 1] > 60 and (second == marks[i - 1] or second == marks[i]) {
        return true
      }
    }

    runs_out = model_bpm(workout, second - 1) is not none and model_bpm(workout, second) is none
    runs_out or second == workout.start or second == workout.end
  })
}

// Returns the workout whose heart rate is used for the second, and that heart rate.
fn model_source(workouts: [Workout], second: Int) -> (Key, Int)? {
  var low = second, high = second + 1
  while not is_cut(workouts, low) { low -= 1 }
  while not is_cut(workouts, high) { high += 1 }

  ranked = workouts
    .filter(workout => model_bpm(workout, second) is not none)
    .sorted_by(
      workout => (
        -workout.readings.count(reading => low <= reading.at < high),
        workout.key.tracker is :watch,
        workout.start,
        workout.end,
        workout.key.id[..],
      )
    )
  workout = try ranked.first()
  (workout.key, try model_bpm(workout, second))
}

// `sources` has each second that was measured, and the workout that measured it.
data Tally {
  start: Int,
  end: Int,
  zone_seconds: [Int; 5] = [0; 5],
  unmeasured_seconds: Int = 0,
  sources: List<(Int, Key)> = [],
}

fn Tally.of(summary: Summary) -> Tally {
  var sources = List<(Int, Key)>()
  for span in summary.heart_rate_from {
    for second in span.start..span.end { sources.push((second, span.key)) }
  }

  Tally {
    start: summary.start,
    end: summary.end,
    zone_seconds: summary.zone_seconds,
    unmeasured_seconds: summary.unmeasured_seconds,
    sources,
  }
}

fn model_sessions(workouts: [Workout]) -> List<Tally> {
  var sessions = List<Tally>()
  for second in 0..240 {
    if not workouts.any(workout => workout.start <= second < workout.end) { continue }
    if not workouts.any(workout => workout.start < second < workout.end) {
      sessions.push(Tally { start: second, end: second })
    }

    edit current = sessions[sessions.size - 1]
    current.end += 1
    if model_source(workouts, second) is some((key, bpm)) {
      current.zone_seconds[[120, 140, 160, 180].count(lowest => bpm >= lowest)] += 1
      current.sources.push((second, key))
    } else {
      current.zone_seconds[0] += 1
      current.unmeasured_seconds += 1
    }
  }

  sessions
}

test "the log agrees with the model" (drafts: List<Draft>) {
  workouts = drafts.map(draft => draft.workout())
  expect log_of(workouts).sessions.map(session => Tally.of(session))
    == model_sessions(latest_versions(workouts).filter(workout => workout.start < workout.end))
}

test "the log doesn't depend on the order in which workouts arrive" (drafts: List<Draft>) {
  workouts = drafts.map(draft => draft.workout())
  expect log_of(workouts) == log_of(latest_versions(workouts).reversed())
}

test "the totals agree with the model" (drafts: List<Draft>) {
  workouts = drafts.map(draft => draft.workout())
  expected =
    model_sessions(latest_versions(workouts).filter(workout => workout.start < workout.end))

  var logbook = Logbook(200)
  for workout in workouts { logbook.put(:readable(workout)) }
  expect logbook.totals() == Totals {
    sessions: expected.size,
    seconds: expected.sum(session => session.zone_seconds.sum()),
  }
}

type Boundary = Int where -1 <= it <= 241

test "the figures of any span of time agree with the model" (
  drafts: List<Draft>,
  one: Boundary,
  other: Boundary,
) {
  workouts = drafts.map(draft => draft.workout())
  latest = latest_versions(workouts).filter(workout => workout.start < workout.end)
  (since, until) = (min(one, other), max(one, other))

  var expected = Figures {}
  for second in since..until {
    if not latest.any(workout => workout.start <= second < workout.end) { continue }
    if not latest.any(workout => workout.start < second < workout.end) { expected.sessions += 1 }
    expected.seconds += 1
    if model_source(latest, second) is some((_, bpm)) {
      expected.zone_seconds[[120, 140, 160, 180].count(lowest => bpm >= lowest)] += 1
    } else {
      expected.zone_seconds[0] += 1
      expected.unmeasured_seconds += 1
    }
  }

  var logbook = Logbook(200)
  for workout in workouts { logbook.put(:readable(workout)) }
  expect Timeline.of(logbook.into_sessions()).between(since, until, 200) == expected
}
