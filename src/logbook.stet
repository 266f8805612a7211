// Every workout that has been synced, grouped into sessions.
import ./interval { Interval, are_in_sequence }
import ./session { Session, merge }
import ./summary { Span, Summary, summarize }
import ./version { SetAside, Version, is_too_long }
import ./workout { Key, Workout }
import ./zones { MaxBpm }

part proofs/logbook

// `summary` is kept until the session changes, since the log is written again after every page.
data Entry { session: Session, summary: Summary? = none }

Entry is Interval {
  spec fn bounds(self) -> (Int, Int) { (@session.start, @session.end) }
}

pub type Logbook {
  pub readonly max_bpm: MaxBpm,
  entries: List<Entry> = [],
  without_length: List<Workout> = [],
  set_aside: List<Version> = [],
}
  // No second is in two sessions.
  claim are_in_sequence(@entries) and are_up_to_date(@entries, @max_bpm)
  // No workout is in it twice.
  claim every key: Key { @copies_of(key) <= 1 }
  claim every workout in @without_length { not workout.has_length() }
  // No session has an impossible workout or heart rate, and no usable workout is set aside.
  claim every entry in @entries {
    every workout in entry.session.workouts { is_possible(workout) }
  }
  claim every version in @set_aside { not version.is_usable() }

spec fn is_possible(workout: Workout) -> Bool {
  Version.readable(workout).is_usable() and every reading in workout.readings { reading.bpm <= 300 }
}

spec fn are_up_to_date(entries: [Entry], max_bpm: MaxBpm) -> Bool {
  every entry in entries {
    if entry.summary is some(kept) {
      kept == summarize(entry.session, max_bpm) and kept.describes(entry.session, max_bpm)
    }
  }
}

spec fn copies_in(entries: [Entry], key: Key) -> Int {
  entries.sum(entry => entry.session.workouts.count(workout => workout.key == key))
}

pub spec fn Logbook.copies_of(self, key: Key) -> Int {
  copies_in(@entries, key)
    + @without_length.count(workout => workout.key == key)
    + @set_aside.count(version => version.key() == key)
}

spec fn is_in(entries: [Entry], workout: Workout) -> Bool {
  any entry in entries { entry.session.workouts.has(workout) }
}

// It has this very version of the workout, with the same times and readings.
pub spec fn Logbook.has(self, version: Version) -> Bool {
  @set_aside.has(version) or (version is :readable(workout) and @uses(workout))
}

spec fn Logbook.uses(self, workout: Workout) -> Bool {
  is_in(@entries, workout) or @without_length.has(workout)
}

// It has the last version of each workout in `arrivals`, and is otherwise like `earlier`.
pub spec fn Logbook.is_after(self, earlier: Logbook, arrivals: [Version]) -> Bool {
  @max_bpm == earlier.max_bpm and every version: Version {
    @has(version)
      == if latest_version(arrivals, version.key()) is some(latest) {
        version == latest
      } else {
        earlier.has(version)
      }
  }
}

spec fn latest_version(arrivals: [Version], key: Key) -> Version? {
  arrivals.last_where(version => version.key() == key)
}

pub fn Logbook.new(max_bpm: MaxBpm) -> Logbook {
  claim result.max_bpm == max_bpm and every version: Version { not result.has(version) }

  Logbook { max_bpm }
}

pub fn Logbook.is_empty(self) -> Bool {
  @entries.is_empty() and @without_length.is_empty() and @set_aside.is_empty()
}

pub fn Logbook.set_aside_count(self) -> Size { @set_aside.size }

pub spec fn Logbook.sessions(self) -> List<Session> { @entries.map(entry => entry.session) }

// The number of sessions, and their whole length.
pub data Totals { sessions: Int, seconds: Int }

pub fn Logbook.totals(self) -> Totals {
  Totals {
    sessions: @entries.size,
    seconds: @entries.sum(entry => entry.session.end - entry.session.start),
  }
}

pub fn Logbook.into_sessions(take self) -> List<Session> {
  claim result == (old self).sessions() and are_in_sequence(result)

  var sessions = List<Session>()
  for entry in take @entries { sessions.push(entry.session) }
  sessions
}

// Adds a workout, in place of any earlier version of it.
pub fn Logbook.put(edit self, take version: Version) {
  claim every key: Key {
    @copies_of(key) == if key == (old version).key() { 1 } else { (old self).copies_of(key) }
  }

  claim every other: Version {
    @has(other)
      == if other.key() == (old version).key() {
        other == old version
      } else {
        (old self).has(other)
      }
  }

  @remove(version.key())
  match take version {
    :readable(workout) if not is_too_long(workout) => @add(workout)
    unusable => @set_aside.push(unusable)
  }
}

fn Logbook.remove(edit self, removed: Key) {
  claim every key: Key {
    @copies_of(key) == if key == removed { 0 } else { (old self).copies_of(key) }
  }

  claim every version: Version {
    @has(version) == ((old self).has(version) and version.key() != removed)
  }

  @set_aside.retain(version => version.key() != removed)
  @without_length.retain(workout => workout.key != removed)
  position = @entries.find_where(
    entry => entry.session.workouts.any(workout => workout.key == removed)
  ) else return

  // The workout may have been all that joined the others.
  others = @entries.remove(position).session.workouts.filter(workout => workout.key != removed)
  prove every workout: Workout {
    if @uses(workout) { workout.key != removed }
  } by {
    prove @copies_of(removed) == 0
  }

  for done, other in others {
    invariant every key: Key {
      @copies_of(key) + others[done..].count(workout => workout.key == key)
        == if key == removed { 0 } else { (old self).copies_of(key) }
    }

    invariant every workout: Workout {
      (@uses(workout) or others[done..].has(workout))
        == ((old self).uses(workout) and workout.key != removed)
    }

    @add(other)
  }
}

fn Logbook.add(edit self, take workout: Workout) {
  proved require @copies_of(workout.key) == 0 and is_possible(workout)
  claim every key: Key {
    @copies_of(key) == if key == old workout.key { 1 } else { (old self).copies_of(key) }
  }

  claim every other: Workout {
    @uses(other) == ((old self).uses(other) or other == old workout)
  }

  claim @set_aside == old @set_aside

  if workout.has_length() {
    insert_session(edit @entries, Session.of(workout))
  } else {
    @without_length.push(workout)
  }
}

fn insert_session(edit entries: List<Entry>, take session: Session) {
  proved require are_in_sequence(entries)
  claim are_in_sequence(entries)
  claim every entry in entries { entry.summary is none or (old entries).has(entry) }
  claim every key: Key {
    copies_in(entries, key)
      == copies_in(old entries, key) + (old session).workouts.count(workout => workout.key == key)
  }

  claim every workout: Workout {
    is_in(entries, workout) == (is_in(old entries, workout) or (old session).workouts.has(workout))
  }

  position = entries.partition_point(entry => entry.session.end <= session.start)
  var merged = session
  while position < entries.size and entries[position].session.overlaps(merged) {
    invariant position <= entries.size and are_in_sequence(entries)
    invariant every i in 0..position { entries[i].session.end <= merged.start }

    invariant every key: Key {
      copies_in(entries, key) + merged.workouts.count(workout => workout.key == key)
        == copies_in(old entries, key) + (old session).workouts.count(workout => workout.key == key)
    }

    invariant every workout: Workout {
      (is_in(entries, workout) or merged.workouts.has(workout))
        == (is_in(old entries, workout) or (old session).workouts.has(workout))
    }

    merged = merge(merged, entries.remove(position).session)
  }

  prove every i in position..entries.size { merged.end <= entries[i].session.start }
  entries.insert(position, Entry { session: merged })
}

// What's written for the user. A workout that doesn't end after it starts is in no session, and nor
// is one that's set aside.
pub data Log {
  max_bpm: MaxBpm,
  sessions: List<Summary>,
  without_length: List<Span>,
  set_aside: List<SetAside>,
}

pub spec fn Log.copies_of(self, key: Key) -> Int {
  @sessions.sum(session => session.workouts.count(span => span.key == key))
    + @without_length.count(span => span.key == key)
    + @set_aside.count(entry => entry.key == key)
}

pub spec fn Log.is_true_to(self, logbook: Logbook) -> Bool {
  @max_bpm == logbook.max_bpm
    and @sessions.size == logbook.entries.size
    and (every i, summary in @sessions { summary.describes(logbook.entries[i].session, @max_bpm) })
    and is_permutation(@without_length, logbook.without_length.map(workout => Span.of(workout)))
    and is_set_aside_listing(@set_aside, logbook.set_aside)
}

pub fn Logbook.log(edit self) -> Log {
  claim every key: Key { result.copies_of(key) == (old self).copies_of(key) }
  claim every i in 1..result.sessions.size {
    result.sessions[i - 1].end <= result.sessions[i].start
  }

  claim every session in result.sessions {
    session.zone_seconds.sum() == session.end - session.start
  }

  // A summary that was kept from an earlier log is as true of its session as a new one.
  claim result.is_true_to(old self) and result.is_true_to(self)
  claim @max_bpm == old @max_bpm
    and every version: Version { @has(version) == (old self).has(version) }

  // Nothing but the sessions and the two lists decides what the log says.
  claim every i, summary in result.sessions {
    summary == summarize((old @entries)[i].session, @max_bpm)
  }

  claim every i in 1..result.without_length.size {
    without_length_order(result.without_length[i - 1])
      <= without_length_order(result.without_length[i])
  }

  for edit entry in @entries {
    if entry.summary is none { entry.summary = summarize(entry.session, @max_bpm) }
  }

  sessions = @entries.map(entry => entry.summary else panic("each session was just summarized"))
  prove every key: Key {
    sessions.sum(session => session.workouts.count(span => span.key == key))
      == copies_in(old @entries, key)
  }

  without_length =
    @without_length.map(workout => Span.of(workout)).sorted_by(span => without_length_order(span))
  Log { max_bpm: @max_bpm, sessions, without_length, set_aside: list_set_aside(@set_aside) }
}

fn list_set_aside(versions: [Version]) -> List<SetAside> {
  claim is_set_aside_listing(result, versions)
  claim every key: Key {
    result.count(entry => entry.key == key) == versions.count(version => version.key() == key)
  }

  versions.map(version => SetAside.of(version)).sorted_by(entry => key_order(entry.key))
}

spec fn is_set_aside_listing(listed: [SetAside], versions: [Version]) -> Bool {
  is_permutation(listed, versions.map(version => SetAside.of(version)))
    and every i in 1..listed.size { key_order(listed[i - 1].key) <= key_order(listed[i].key) }
}

// The watch's come first.
fn key_order(key: Key) -> (Int, Str) { (Int(key.tracker), key.id[..]) }

fn without_length_order(span: Span) -> (Int, Int, Str) {
  (span.start, Int(span.key.tracker), span.key.id[..])
}
