// Lemmas about the time between two cuts.
part of stretch

proof fn uniform_between_cuts(workouts: [Workout], cuts: [Second], start: Second, end: Second) {
  require every workout in workouts { is_cut_at_changes(workout, cuts) }
  require every cut in cuts { not (start < cut < end) }
  claim is_uniform(workouts, start, end)
  decreases end - start

  if end - start > 1 { uniform_between_cuts(workouts, cuts, start, end - 1) }
}

// This time runs from one cut to the next.
spec fn is_stretch(session: Session, start: Int, end: Int) -> Bool {
  session.start <= start < end <= session.end
    and (start == session.start or is_cut(session, start))
    and (end == session.end or is_cut(session, end))
    and every second in start + 1..end { not is_cut(session, second) }
}

proof fn start_is_found(session: Session, start: Int, end: Int, second: Int) {
  require is_stretch(session, start, end) and start <= second < end
  claim stretch_start(session, second) == start
  decreases second - start

  if second > start { start_is_found(session, start, end, second - 1) }
}

proof fn end_is_found(session: Session, start: Int, end: Int, second: Int) {
  require is_stretch(session, start, end) and start <= second < end
  claim stretch_end(session, second) == end
  decreases end - second

  if second + 1 < end { end_is_found(session, start, end, second + 1) }
}

proof fn source_is_right(session: Session, stretch: Stretch) {
  require is_stretch(session, stretch.start, stretch.end)
  require is_uniform(session.workouts, stretch.start, stretch.end)
  require has_best_source(session.workouts, stretch)
  claim has_right_source(session, stretch)

  prove every second in stretch.start..stretch.end {
    source_at(session, second)
      == if stretch.source is some(source) { session.workouts.get(source) } else { none }
  } by {
    start_is_found(session, stretch.start, stretch.end, second)
    end_is_found(session, stretch.start, stretch.end, second)
  }
}
