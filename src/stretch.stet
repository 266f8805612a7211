// Cuts a session into stretches, and chooses whose heart rates to use for each.
import ./session { Session }
import ./workout { Second, Workout }

// A longer gap between readings is a stretch of its own, so that another stream can fill it.
const longest_usual_gap = 60

// `source` is a position in the session's workouts. It's none if no workout that covers the stretch
// has a reading anywhere.
pub data Stretch { start: Second, end: Second, source: Size? }

pub fn stretches_of(session: Session) -> List<Stretch> {
  // The stretches follow one another from the session's start to its end.
  claim result.size > 0 and result[0].start == session.start
  claim result[result.size - 1].end == session.end
  claim every i in 1..result.size { result[i - 1].end == result[i].start }
  claim every stretch in result {
    stretch.start < stretch.end and uses_densest(session.workouts, stretch)
  }

  var stretches = List<Stretch>(), start = session.start
  for cut in cuts_in(session) {
    if start < cut < session.end {
      stretches.push(stretch_between(session.workouts, start, cut))
      start = cut
    }
  }

  stretches.push(stretch_between(session.workouts, start, session.end))
  stretches
}

// Returns, in order, the times at which a workout or a long gap in its readings begins or ends.
fn cuts_in(session: Session) -> List<Second> {
  var cuts = List<Second>()
  for workout in session.workouts {
    cuts.extend([workout.start, workout.end])
    var previous = workout.start
    for reading in workout.readings {
      if reading.at - previous > longest_usual_gap { cuts.extend([previous, reading.at]) }
      previous = reading.at
    }

    if workout.end - previous > longest_usual_gap { cuts.push(previous) }
  }

  cuts.sort()
  cuts
}

spec fn has_stream_for(workout: Workout, stretch: Stretch) -> Bool {
  workout.start <= stretch.start and stretch.end <= workout.end and workout.readings.size > 0
}

spec fn readings_in(workout: Workout, stretch: Stretch) -> Int {
  workout.readings.count(reading => stretch.start <= reading.at < stretch.end)
}

pub spec fn uses_densest(workouts: [Workout], stretch: Stretch) -> Bool {
  source = stretch.source
    else return every workout in workouts { not has_stream_for(workout, stretch) }
  source < workouts.size and has_stream_for(workouts[source], stretch) and every other in workouts {
    if has_stream_for(other, stretch) {
      readings_in(other, stretch) <= readings_in(workouts[source], stretch)
    }
  }
}

// A chest strap is the more accurate, so it wins a tie. After that the earlier workout does.
fn stretch_between(workouts: [Workout], start: Second, end: Second) -> Stretch {
  require start < end
  claim result.start == start and result.end == end and uses_densest(workouts, result)

  var stretch = Stretch { start, end, source: none }, best = (-1, false)
  for position, workout in workouts {
    invariant uses_densest(workouts[..position], stretch)
    invariant best.0
      == if stretch.source is some(source) { readings_in(workouts[source], stretch) } else { -1 }

    if start < workout.start or workout.end < end or workout.readings.is_empty() { continue }
    rank = (workout.readings_between(start, end).size, workout.key.tracker is :strap)
    if rank > best { (stretch.source, best) = (position, rank) }
  }

  stretch
}
