// A session: one or more workouts that overlap in time.
import ./interval { Interval }
import ./workout { Second, Workout }

part proofs/session

pub spec fn is_covered(workouts: [Workout], second: Int) -> Bool {
  any workout in workouts { workout.start <= second < workout.end }
}

// One workout covers both this second and the one before it.
pub spec fn is_spanned(workouts: [Workout], second: Int) -> Bool {
  any workout in workouts { workout.start < second < workout.end }
}

pub spec fn is_in_order(workouts: [Workout]) -> Bool {
  workouts.sorted((a, b) => a.sort_key() < b.sort_key())
}

pub type Session {
  pub readonly start: Second,
  pub readonly end: Second,
  pub readonly workouts: List<Workout>,
}
  claim @start < @end
  // From `start` to `end` is exactly the union of the workouts' intervals.
  claim every workout in @workouts { @start <= workout.start < workout.end <= @end }
  claim every second in @start..@end { is_covered(@workouts, second) }
  // Workouts that only touch aren't merged.
  claim every second in @start + 1..@end { is_spanned(@workouts, second) }
  claim is_in_order(@workouts)

pub Session is Interval {
  spec fn bounds(self) -> (Int, Int) { (@start, @end) }
}

pub fn Session.of(take workout: Workout) -> Session {
  proved require workout.has_length()
  claim result.workouts == [old workout]

  Session { start: workout.start, end: workout.end, workouts: [workout] }
}

// Sessions that only touch share no second, so they don't overlap.
pub fn Session.overlaps(self, other: Session) -> Bool { @start < other.end and other.start < @end }

pub fn merge(take first: Session, take second: Session) -> Session {
  proved require first.overlaps(second)
  claim is_permutation(result.workouts, (old first).workouts + (old second).workouts)
  claim result.start == min(old first.start, old second.start)
  claim result.end == max(old first.end, old second.end)

  start = min(first.start, second.start)
  end = max(first.end, second.end)
  var workouts = first.workouts + second.workouts
  workouts.sort_by(workout => workout.sort_key())
  Session { start, end, workouts }
}
