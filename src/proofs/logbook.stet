// The proofs that the log doesn't depend on the order in which workouts arrive, nor its sessions on
// workouts that are set aside, and that the totals agree with it. The program doesn't call these
// functions.
part of logbook

// However the workouts are ordered or repeated, the log depends only on the last version of each.
pub fn order_of_arrival_is_ignored(first: [Version], second: [Version], max_bpm: MaxBpm) -> Bool {
  proved require every key: Key { latest_version(first, key) == latest_version(second, key) }
  claim result

  same_workouts_give_same_log(logbook_of(first, max_bpm), logbook_of(second, max_bpm))
}

// `others` leaves out each workout whose last version is unreadable or too long.
pub fn set_aside_changes_no_session(all: [Version], others: [Version], max_bpm: MaxBpm) -> Bool {
  proved require every key: Key {
    latest_version(others, key)
      == if latest_version(all, key) is some(latest) and latest.is_usable() {
        some(latest)
      } else {
        none
      }
  }

  claim result

  var first = logbook_of(all, max_bpm), second = logbook_of(others, max_bpm)
  prove every workout: Workout { first.uses(workout) == second.uses(workout) } by {
    version = Version.readable(workout)
    prove first.uses(workout) == (first.has(version) and version.is_usable())
    prove second.uses(workout) == (second.has(version) and version.is_usable())
  }

  proof same_sessions(first, second)
  first.log().sessions == second.log().sessions
}

fn logbook_of(arrivals: [Version], max_bpm: MaxBpm) -> Logbook {
  claim result.max_bpm == max_bpm
  claim every version: Version {
    result.has(version) == (latest_version(arrivals, version.key()) == version)
  }

  var logbook = Logbook(max_bpm)
  for arrival in arrivals { logbook.put(arrival) }

  logbook
}

// This holds whatever else each logbook has been through, such as logs that were made on the way.
pub fn same_workouts_give_same_log(take first: Logbook, take second: Logbook) -> Bool {
  proved require have_same_workouts(first, second) and first.max_bpm == second.max_bpm
  claim result

  prove every workout: Workout { first.uses(workout) == second.uses(workout) } by {
    prove first.has(:readable(workout)) == second.has(:readable(workout))
  }

  proof same_sessions(first, second)
  spec (a, b) = (first, second)
  first_log = first.log()
  second_log = second.log()
  proof same_without_length(a, b, first_log.without_length, second_log.without_length)
  proof same_set_aside(a, b, first_log.set_aside, second_log.set_aside)
  first_log == second_log
}

spec fn have_same_workouts(first: Logbook, second: Logbook) -> Bool {
  every version: Version { first.has(version) == second.has(version) }
}

spec fn use_same_workouts(first: Logbook, second: Logbook) -> Bool {
  every workout: Workout { first.uses(workout) == second.uses(workout) }
}

// A dry run's totals are the sums of the log that a sync writes from the same workouts, whatever
// maximum heart rate either is given.
pub fn totals_are_the_logs(dry: Logbook, take synced: Logbook) -> ProofOnly<Bool> {
  proved require have_same_workouts(dry, synced)
  claim result

  prove every workout: Workout { dry.uses(workout) == synced.uses(workout) } by {
    prove dry.has(:readable(workout)) == synced.has(:readable(workout))
  }

  proof same_sessions(dry, synced)
  totals = dry.totals()
  logged = synced.log().sessions
  proof_only(
    totals.sessions == logged.size
      and totals.seconds == logged.sum(session => session.end - session.start)
  )
}

// ## Sessions

proof fn same_sessions(first: Logbook, second: Logbook) {
  require use_same_workouts(first, second)
  claim first.entries.size == second.entries.size
  claim every i in 0..first.entries.size { first.entries[i].session == second.entries[i].session }

  ours = first.entries.map(entry => entry.session)
  theirs = second.entries.map(entry => entry.session)
  prove every i in 0..first.entries.size { theirs.has(ours[i]) } by {
    session_is_in_both(first, second, i)
  }

  prove every i in 0..second.entries.size { ours.has(theirs[i]) } by {
    session_is_in_both(second, first, i)
  }

  same_members_sorted(ours, theirs, (a, b) => a.start < b.start)
}

proof fn session_is_in_both(first: Logbook, second: Logbook, i: Int) {
  require use_same_workouts(first, second) and 0 <= i < first.entries.size
  claim any entry in second.entries { entry.session == first.entries[i].session }

  ours = first.entries[i].session
  workout = ours.workouts[0]
  if second.entries.find_where(entry => entry.session.workouts.has(workout)) is some(j) {
    theirs = second.entries[j].session
    session_is_within(first, second, i, j)
    session_is_within(second, first, j, i)
    workouts_are_within(first, second, i, j)
    workouts_are_within(second, first, j, i)
    order_is_strict(first, i)
    same_members_sorted(ours.workouts, theirs.workouts, (a, b) => a.sort_key() < b.sort_key())
  }
}

// If a session went past the end of one that it overlaps, a workout would span that end.
proof fn session_is_within(first: Logbook, second: Logbook, i: Int, j: Int) {
  require use_same_workouts(first, second)
  require 0 <= i < first.entries.size and 0 <= j < second.entries.size
  require first.entries[i].session.overlaps(second.entries[j].session)
  claim second.entries[j].session.start <= first.entries[i].session.start
  claim first.entries[i].session.end <= second.entries[j].session.end

  ours = first.entries[i].session
  theirs = second.entries[j].session
  prove every workout in ours.workouts {
    not (workout.start < theirs.start < workout.end)
      and not (workout.start < theirs.end < workout.end)
  }
}

proof fn workouts_are_within(first: Logbook, second: Logbook, i: Int, j: Int) {
  require use_same_workouts(first, second)
  require 0 <= i < first.entries.size and 0 <= j < second.entries.size
  require first.entries[i].session.start == second.entries[j].session.start
  require first.entries[i].session.end == second.entries[j].session.end
  claim every workout in first.entries[i].session.workouts {
    second.entries[j].session.workouts.has(workout)
  }
}

// Two workouts could only tie if they had the same key.
proof fn order_is_strict(logbook: Logbook, i: Int) {
  require 0 <= i < logbook.entries.size
  claim logbook.entries[i].session.workouts.strictly_sorted((a, b) => a.sort_key() < b.sort_key())
}

// ## Workouts without length

proof fn same_without_length(first: Logbook, second: Logbook, ours: [Span], theirs: [Span]) {
  require use_same_workouts(first, second)
  require is_without_length_listing(ours, first) and is_without_length_listing(theirs, second)
  claim ours == theirs

  without_length_is_within(first, second, ours, theirs)
  without_length_is_within(second, first, theirs, ours)
  without_length_is_strict(first, ours)
  same_members_sorted(ours, theirs, (a, b) => without_length_order(a) < without_length_order(b))
}

spec fn is_without_length_listing(spans: [Span], logbook: Logbook) -> Bool {
  is_permutation(spans, logbook.without_length.map(workout => Span.of(workout)))
    and every i in 1..spans.size {
      without_length_order(spans[i - 1]) <= without_length_order(spans[i])
    }
}

proof fn without_length_is_within(first: Logbook, second: Logbook, ours: [Span], theirs: [Span]) {
  require use_same_workouts(first, second)
  require is_without_length_listing(ours, first) and is_without_length_listing(theirs, second)
  claim every span in ours { theirs.has(span) }

  prove every workout in first.without_length { theirs.has(Span.of(workout)) } by {
    prove first.uses(workout) and second.without_length.has(workout)
  }
}

proof fn without_length_is_strict(logbook: Logbook, spans: [Span]) {
  require is_without_length_listing(spans, logbook)
  claim spans.strictly_sorted((a, b) => without_length_order(a) < without_length_order(b))

  prove every k in 1..spans.size { spans[k - 1].key != spans[k].key } by {
    key = spans[k].key
    prove spans.count(span => span.key == key) <= 1
  }
}

// ## Workouts that are set aside

proof fn same_set_aside(first: Logbook, second: Logbook, ours: [SetAside], theirs: [SetAside]) {
  require have_same_workouts(first, second)
  require is_set_aside_listing(ours, first.set_aside)
    and is_set_aside_listing(theirs, second.set_aside)
  claim ours == theirs

  set_aside_is_within(first, second, ours, theirs)
  set_aside_is_within(second, first, theirs, ours)
  set_aside_is_strict(first, ours)
  same_members_sorted(ours, theirs, (a, b) => key_order(a.key) < key_order(b.key))
}

proof fn set_aside_is_within(
  first: Logbook,
  second: Logbook,
  ours: [SetAside],
  theirs: [SetAside],
) {
  require have_same_workouts(first, second)
  require is_set_aside_listing(ours, first.set_aside)
    and is_set_aside_listing(theirs, second.set_aside)
  claim every entry in ours { theirs.has(entry) }

  prove every version in first.set_aside { theirs.has(SetAside.of(version)) } by {
    prove first.has(version) and second.set_aside.has(version)
  }
}

proof fn set_aside_is_strict(logbook: Logbook, listed: [SetAside]) {
  require is_set_aside_listing(listed, logbook.set_aside)
  claim listed.strictly_sorted((a, b) => key_order(a.key) < key_order(b.key))

  prove every k in 1..listed.size { listed[k - 1].key != listed[k].key } by {
    key = listed[k].key

    // The logbook has each key at most once, so this list does too.
    prove copies_in(logbook.entries, key) >= 0
  }
}
