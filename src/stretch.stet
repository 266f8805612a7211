// Cuts a session into stretches, and chooses whose heart rates to use for each.
import ./session { Session }
import ./workout { Second, Workout, longest_hold }

part proofs/stretch

// `source` is a position in the session's workouts. It's none if no workout has a heart rate in the
// stretch.
pub data Stretch { start: Second, end: Second, source: Size? }

// A session is cut where a workout starts or ends, at both ends of a gap of over a minute in a
// workout's readings, and where a reading runs out.
spec fn is_cut_by(workout: Workout, second: Int) -> Bool {
  second == workout.start
    or second == workout.end
    or (workout.readings.first()?.at == second and second - workout.start > 60)
    or any i in 0..workout.readings.size { is_cut_by_gap(workout, i, second) }
}

// The gap is the one after the reading at `position`.
spec fn is_cut_by_gap(workout: Workout, position: Int, second: Int) -> Bool {
  at = workout.readings.get(position)?.at else return false
  next = workout.readings.get(position + 1)?.at else workout.end
  next - at > 60 and (second == at or second == at + 60 or second == next)
}

spec fn is_cut(session: Session, second: Int) -> Bool {
  any workout in session.workouts { is_cut_by(workout, second) }
}

// These two return the ends of the stretch that the second is in.
spec fn stretch_start(session: Session, second: Int) -> Int {
  decreases second - session.start

  if second <= session.start or is_cut(session, second) { return second }
  stretch_start(session, second - 1)
}

spec fn stretch_end(session: Session, second: Int) -> Int {
  decreases session.end - second

  if second + 1 >= session.end or is_cut(session, second + 1) { return second + 1 }
  stretch_end(session, second + 1)
}

// More readings in the stretch rank higher, and then the strap does.
spec fn rank_in(workout: Workout, start: Int, end: Int) -> (Int, Bool) {
  (workout.readings.count(reading => start <= reading.at < end), workout.key.tracker is :strap)
}

// Returns the workout whose heart rate is to be used for the second. Of those that have one, it's
// the first that no other outranks in the second's stretch.
pub spec fn source_at(session: Session, second: Int) -> Workout? {
  opaque

  start = stretch_start(session, second)
  end = stretch_end(session, second)
  session.workouts.first_where(
    workout => is_unbeaten(workout, session.workouts, second, start, end)
  )
}

spec fn is_unbeaten(
  workout: Workout,
  rivals: [Workout],
  second: Int,
  start: Int,
  end: Int,
) -> Bool {
  workout.has_heart_rate_at(second) and every rival in rivals {
    if rival.has_heart_rate_at(second) {
      rank_in(rival, start, end) <= rank_in(workout, start, end)
    }
  }
}

// The stretch's source is the right one for each of its seconds.
spec fn has_right_source(session: Session, stretch: Stretch) -> Bool {
  every second in stretch.start..stretch.end {
    source_at(session, second)
      == if stretch.source is some(source) { session.workouts.get(source) } else { none }
  }
}

// One source is right for all of the stretch, so it can be counted whole or in any parts.
pub spec fn is_sound(session: Session, stretch: Stretch) -> Bool {
  stretch.start < stretch.end
    and is_uniform(session.workouts, stretch.start, stretch.end)
    and has_best_source(session.workouts, stretch)
    and has_right_source(session, stretch)
}

pub fn stretches_of(session: Session) -> List<Stretch> {
  // The stretches follow one another from the session's start to its end.
  claim result.size > 0 and result[0].start == session.start
  claim result[result.size - 1].end == session.end
  claim every i in 1..result.size { result[i - 1].end == result[i].start }
  claim every stretch in result { is_sound(session, stretch) }

  var stretches = List<Stretch>(), start = session.start
  cuts = cuts_in(session)
  for done, cut in cuts {
    invariant session.start <= start < session.end
      and (start == session.start or is_cut(session, start))
    invariant every i in 0..done { cuts[i] <= start or cuts[i] >= session.end }
    invariant every stretch in stretches { has_right_source(session, stretch) }

    if start < cut < session.end {
      proof uniform_between_cuts(session.workouts, cuts, start, cut)
      prove every other in cuts { not (start < other < cut) }
      prove is_cut(session, cut)
      prove is_stretch(session, start, cut)
      stretches.push(stretch_between(session.workouts, start, cut))
      proof source_is_right(session, stretches[stretches.size - 1])
      start = cut
    }
  }

  proof uniform_between_cuts(session.workouts, cuts, start, session.end)
  prove is_stretch(session, start, session.end)
  stretches.push(stretch_between(session.workouts, start, session.end))
  proof source_is_right(session, stretches[stretches.size - 1])
  stretches
}

// Each workout has a heart rate for all of this time, or for none of it.
spec fn is_uniform(workouts: [Workout], start: Int, end: Int) -> Bool {
  every workout in workouts {
    every second in start..end {
      workout.has_heart_rate_at(second) == workout.has_heart_rate_at(start)
    }
  }
}

// There's a cut wherever the workout gains or loses its heart rate.
spec fn is_cut_at_changes(workout: Workout, cuts: [Second]) -> Bool {
  every second: Second {
    cuts.has(second) or workout.has_heart_rate_at(second) == workout.has_heart_rate_at(second - 1)
  }
}

fn cuts_in(session: Session) -> List<Second> {
  claim result.is_sorted()
  claim every workout in session.workouts { is_cut_at_changes(workout, result) }
  claim every second: Second { result.has(second) == is_cut(session, second) }

  var cuts = List<Second>()
  for workout in session.workouts { cuts.append(cuts_for(workout)) }

  cuts.sort()
  cuts
}

// Returns the times at which the workout or a long gap in its readings begins or ends, and those at
// which a reading runs out. The cut where a gap begins lets another stream fill all of it.
fn cuts_for(workout: Workout) -> List<Second> {
  claim is_cut_at_changes(workout, result)
  claim every second: Second { result.has(second) == is_cut_by(workout, second) }

  var cuts: List<Second> = [workout.start, workout.end]
  first = workout.readings.first() else return cuts
  if first.at - workout.start > longest_hold { cuts.push(first.at) }
  spec before_gaps = cuts
  for i, reading in workout.readings {
    invariant every second: Second {
      cuts.has(second)
        == (before_gaps.has(second) or any j in 0..i { is_cut_by_gap(workout, j, second) })
    }

    next = workout.readings.get(i + 1)?.at else workout.end
    if next - reading.at > longest_hold {
      cuts.extend([reading.at, reading.at + longest_hold, next])
    }
  }

  cuts
}

// The source is the first workout of the highest rank, of those that have a heart rate. There's
// none only if no workout has one.
spec fn has_best_source(workouts: [Workout], stretch: Stretch) -> Bool {
  source = stretch.source
    else return every workout in workouts { not workout.has_heart_rate_at(stretch.start) }
  chosen = workouts.get(source) else return false
  best = rank_in(chosen, stretch.start, stretch.end)
  chosen.has_heart_rate_at(stretch.start) and every position, other in workouts {
    rank = rank_in(other, stretch.start, stretch.end)
    if other.has_heart_rate_at(stretch.start) {
      rank < best or (rank == best and source <= position)
    }
  }
}

// A chest strap is the more accurate, so it wins a tie. After that the earlier workout does.
fn stretch_between(workouts: [Workout], start: Second, end: Second) -> Stretch {
  require start < end
  claim result.start == start and result.end == end and has_best_source(workouts, result)

  var stretch = Stretch { start, end, source: none }, best = (-1, false)
  for position, workout in workouts {
    // It has the best of the workouts so far, and `best` is that one's rank.
    invariant has_best_source(workouts[..position], stretch)
    invariant best
      == if stretch.source is some(source) {
        rank_in(workouts[source], start, end)
      } else {
        (-1, false)
      }

    if not workout.is_measuring(start) { continue }
    rank = (workout.readings_between(start, end).size, workout.key.tracker is :strap)
    if rank > best { (stretch.source, best) = (position, rank) }
  }

  stretch
}
