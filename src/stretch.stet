// Cuts a session into stretches, and chooses whose heart rates to use for each.
import ./session { Session }
import ./workout { Second, Workout, longest_hold }

// `source` is a position in the session's workouts. It's none if no workout has a heart rate in the
// stretch.
pub data Stretch { start: Second, end: Second, source: Size? }

pub fn stretches_of(session: Session) -> List<Stretch> {
  // The stretches follow one another from the session's start to its end.
  claim result.size > 0 and result[0].start == session.start
  claim result[result.size - 1].end == session.end
  claim every i in 1..result.size { result[i - 1].end == result[i].start }
  claim every stretch in result {
    stretch.start < stretch.end
      and is_uniform(session.workouts, stretch.start, stretch.end)
      and uses_densest(session.workouts, stretch)
  }

  var stretches = List<Stretch>(), start = session.start
  cuts = cuts_in(session)
  for cut in cuts {
    if start < cut < session.end {
      proof uniform_between_cuts(session.workouts, cuts, start, cut)
      stretches.push(stretch_between(session.workouts, start, cut))
      start = cut
    }
  }

  proof uniform_between_cuts(session.workouts, cuts, start, session.end)
  stretches.push(stretch_between(session.workouts, start, session.end))
  stretches
}

// Each workout has a heart rate for all of this time, or for none of it.
pub spec fn is_uniform(workouts: [Workout], start: Int, end: Int) -> Bool {
  every workout in workouts {
    every second in start..end {
      workout.has_heart_rate_at(second) == workout.has_heart_rate_at(start)
    }
  }
}

// There's a cut wherever the workout gains or loses its heart rate.
spec fn is_cut_at_changes(workout: Workout, cuts: [Second]) -> Bool {
  every second: Second {
    cuts.has(second) or workout.has_heart_rate_at(second) == workout.has_heart_rate_at(second - 1)
  }
}

proof fn uniform_between_cuts(workouts: [Workout], cuts: [Second], start: Second, end: Second) {
  require every workout in workouts { is_cut_at_changes(workout, cuts) }
  require every cut in cuts { not (start < cut < end) }
  claim is_uniform(workouts, start, end)
  decreases end - start

  if end - start > 1 { uniform_between_cuts(workouts, cuts, start, end - 1) }
}

fn cuts_in(session: Session) -> List<Second> {
  claim result.is_sorted()
  claim every workout in session.workouts { is_cut_at_changes(workout, result) }

  var cuts = List<Second>()
  for workout in session.workouts { cuts.append(cuts_for(workout)) }

  cuts.sort()
  cuts
}

// Returns the times at which the workout or a long gap in its readings begins or ends, and those at
// which a reading runs out. The cut where a gap begins lets another stream fill all of it.
fn cuts_for(workout: Workout) -> List<Second> {
  claim is_cut_at_changes(workout, result)

  var cuts: List<Second> = [workout.start, workout.end]
  first = workout.readings.first() else return cuts
  if first.at - workout.start > longest_hold { cuts.push(first.at) }
  for i, reading in workout.readings {
    invariant every j in 0..i {
      at = workout.readings[j].at
      following = workout.readings.get(j + 1)?.at else workout.end
      if following - at > longest_hold { cuts.has(at + longest_hold) and cuts.has(following) }
    }

    next = workout.readings.get(i + 1)?.at else workout.end
    if next - reading.at > longest_hold {
      cuts.extend([reading.at, reading.at + longest_hold, next])
    }
  }

  cuts
}

spec fn readings_in(workout: Workout, stretch: Stretch) -> Int {
  workout.readings.count(reading => stretch.start <= reading.at < stretch.end)
}

pub spec fn uses_densest(workouts: [Workout], stretch: Stretch) -> Bool {
  source = stretch.source
    else return every workout in workouts { not workout.has_heart_rate_at(stretch.start) }
  source < workouts.size
    and workouts[source].has_heart_rate_at(stretch.start)
    and every other in workouts {
      if other.has_heart_rate_at(stretch.start) {
        readings_in(other, stretch) <= readings_in(workouts[source], stretch)
      }
    }
}

// A chest strap is the more accurate, so it wins a tie. After that the earlier workout does.
fn stretch_between(workouts: [Workout], start: Second, end: Second) -> Stretch {
  require start < end
  claim result.start == start and result.end == end and uses_densest(workouts, result)

  var stretch = Stretch { start, end, source: none }, best = (-1, false)
  for position, workout in workouts {
    invariant uses_densest(workouts[..position], stretch)
    invariant best.0
      == if stretch.source is some(source) { readings_in(workouts[source], stretch) } else { -1 }

    if not workout.is_measuring(start) { continue }
    rank = (workout.readings_between(start, end).size, workout.key.tracker is :strap)
    if rank > best { (stretch.source, best) = (position, rank) }
  }

  stretch
}
