import ./samples { steady }
import ./workout { Reading, Tracker }

// Asks for the log after each workout, so that a summary that's kept for too long would show.
fn log_of(workouts: [Workout]) -> Log {
  var logbook = Logbook(200)
  for workout in workouts {
    logbook.put(workout)
    _ = logbook.log()
  }

  logbook.log()
}

fn times(log: Log) -> List<(Int, Int)> {
  log.sessions.map(session => (Int(session.start), Int(session.end)))
}

test "a workout joins all of the sessions that it overlaps, and none that it only touches" {
  apart = [steady(:watch, "c", 90, 120), steady(:watch, "a", 0, 30), steady(:watch, "b", 60, 90)]
  expect times(log_of(apart)) == [(0, 30), (60, 90), (90, 120)]
  expect times(log_of(apart[..] + [steady(:strap, "a", 29, 61)])) == [(0, 90), (90, 120)]
}

test "a workout that's sent again replaces its old version, which can split a session" {
  joined = [steady(:watch, "a", 0, 30), steady(:watch, "b", 60, 90), steady(:strap, "s", 20, 70)]
  expect log_of(joined[..] + joined) == log_of(joined)
  expect times(log_of(joined[..] + [steady(:strap, "s", 20, 40)])) == [(0, 40), (60, 90)]
}

test "a workout with no length is listed, but is in no session" {
  tap = steady(:watch, "tap", 10, 10)
  backward = steady(:watch, "backward", 20, 5)
  log = log_of([backward, steady(:strap, "s", 0, 30), tap])
  expect times(log) == [(0, 30)] and log.without_length == [Span.of(tap), Span.of(backward)]
}

// ## A model, which goes second by second

// Times are in steps of 20 seconds, so that workouts often overlap, touch and have long gaps.
type Tick = Int where 0 <= it <= 12
type Id = a | b | c
type Pulse = Int where 100 <= it <= 200
data Draft { tracker: Tracker, id: Id, start: Tick, end: Tick, readings: List<(Tick, Pulse)> }

fn Draft.workout(self) -> Workout {
  readings = @readings.map(((tick, bpm)) => Reading { at: tick * 20, bpm })
  Workout(Key { tracker: @tracker, id: @id.name }, @start * 20, @end * 20, readings)
}

fn latest_versions(workouts: [Workout]) -> List<Workout> {
  Map.of(workouts, workout => (workout.key, copy workout)).values()
}

fn is_cut(workouts: [Workout], second: Int) -> Bool {
  workouts.any(workout => {
    marks =
      [Int(workout.start)] + workout.readings.map(reading => Int(reading.at)) + [Int(workout.end)]
    for i in 1..marks.size {
      if marks[i] - marks[i - 1] > 60 and (second == marks[i - 1] or second == marks[i]) {
        return true
      }
    }

    second == workout.start or second == workout.end
  })
}

fn model_zone(workouts: [Workout], second: Int) -> Int {
  var low = second, high = second + 1
  while not is_cut(workouts, low) { low -= 1 }
  while not is_cut(workouts, high) { high += 1 }

  source = workouts
    .filter(workout => workout.start <= second < workout.end and workout.readings.size > 0)
    .sorted_by(
      workout => (
        -workout.readings.count(reading => low <= reading.at < high),
        workout.key.tracker is :watch,
        workout.start,
        workout.end,
        workout.key.id[..],
      )
    )
  workout = source.first() else return 0
  reading = workout.readings.last_where(reading => reading.at <= second) else workout.readings[0]
  [120, 140, 160, 180].count(lowest => reading.bpm >= lowest)
}

// Returns the start, the end and the seconds in each zone of each session.
fn model_sessions(workouts: [Workout]) -> List<(Int, Int, [Int; 5])> {
  var sessions = List<(Int, Int, [Int; 5])>()
  for second in 0..240 {
    if not workouts.any(workout => workout.start <= second < workout.end) { continue }
    if not workouts.any(workout => workout.start < second < workout.end) {
      sessions.push((second, second, [0; 5]))
    }

    edit current = sessions[sessions.size - 1]
    current.1 += 1
    current.2[model_zone(workouts, second)] += 1
  }

  sessions
}

test "the log agrees with the model" (drafts: List<Draft>) {
  workouts = drafts.map(draft => draft.workout())
  expect log_of(workouts).sessions
      .map(session => (Int(session.start), Int(session.end), session.zone_seconds))
    == model_sessions(latest_versions(workouts).filter(workout => workout.start < workout.end))
}

test "the log doesn't depend on the order in which workouts arrive" (drafts: List<Draft>) {
  workouts = drafts.map(draft => draft.workout())
  expect log_of(workouts) == log_of(latest_versions(workouts).reversed())
}
