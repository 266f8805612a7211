// What a report says of a span of time, which may begin or end partway through a session.
import ./interval { are_in_sequence }
import ./session { Session }
import ./stretch { Stretch, is_sound, stretches_of }
import ./summary { seconds_in_zone, unmeasured_between }
import ./zones { MaxBpm, ZoneSeconds }

part proofs/figures

pub data Figures {
  sessions: Int = 0,  // Only those that start in the span count.
  seconds: Int = 0,
  zone_seconds: ZoneSeconds = [0; 5],
  unmeasured_seconds: Int = 0,  // These are part of zone 1's.
}

// They count each second that a session has from `start` up to `end`, in the zone that the whole
// session gives it.
pub spec fn Figures.describe(
  self,
  sessions: [Session],
  start: Int,
  end: Int,
  max_bpm: MaxBpm,
) -> Bool {
  @sessions == sessions.count(session => start <= session.start < end)
    and @seconds == sessions.sum(session => time_within(session, start, end))
    and @unmeasured_seconds == sessions.sum(session => unmeasured_within(session, start, end))
    and every zone in 0..5 {
      @zone_seconds[zone]
        == sessions.sum(session => zone_within(session, start, end, max_bpm, zone))
    }
}

// They count all of each session.
pub spec fn Figures.cover(self, sessions: [Session], max_bpm: MaxBpm) -> Bool {
  @sessions == sessions.size
    and @seconds == sessions.sum(session => session.end - session.start)
    and @unmeasured_seconds
      == sessions.sum(session => unmeasured_between(session, session.start, session.end))
    and every zone in 0..5 {
      @zone_seconds[zone] == sessions.sum(
        session => seconds_in_zone(session, session.start, session.end, max_bpm, zone)
      )
    }
}

spec fn time_within(session: Session, start: Int, end: Int) -> Int {
  max(min(session.end, end) - max(session.start, start), 0)
}

spec fn unmeasured_within(session: Session, start: Int, end: Int) -> Int {
  unmeasured_between(session, max(session.start, start), min(session.end, end))
}

spec fn zone_within(session: Session, start: Int, end: Int, max_bpm: MaxBpm, zone: Int) -> Int {
  seconds_in_zone(session, max(session.start, start), min(session.end, end), max_bpm, zone)
}

pub spec fn Figures.is_sum_of(self, first: Figures, second: Figures) -> Bool {
  @sessions == first.sessions + second.sessions
    and @seconds == first.seconds + second.seconds
    and @unmeasured_seconds == first.unmeasured_seconds + second.unmeasured_seconds
    and every zone in 0..5 {
      @zone_seconds[zone] == first.zone_seconds[zone] + second.zone_seconds[zone]
    }
}

pub fn Figures.plus(self, other: Figures) -> Figures {
  claim result.is_sum_of(self, other)

  var zone_seconds = @zone_seconds
  for zone in 0..5 { zone_seconds[zone] += other.zone_seconds[zone] }
  Figures {
    sessions: @sessions + other.sessions,
    seconds: @seconds + other.seconds,
    zone_seconds,
    unmeasured_seconds: @unmeasured_seconds + other.unmeasured_seconds,
  }
}

// The stretches are those of the whole session, so a split never changes which tracker is used.
type CutSession { session: Session, stretches: List<Stretch> }
  claim @stretches.size > 0 and @stretches[0].start == @session.start
  claim @stretches[@stretches.size - 1].end == @session.end
  claim every i in 1..@stretches.size { @stretches[i - 1].end == @stretches[i].start }
  claim every stretch in @stretches { is_sound(@session, stretch) }

fn CutSession.of(take session: Session) -> CutSession {
  claim result.session == old session

  stretches = stretches_of(session)
  CutSession { session, stretches }
}

fn CutSession.between(self, start: Int, end: Int, max_bpm: MaxBpm) -> Figures {
  proved require start <= end and start < @session.end and @session.start < end
  claim result.sessions == if start <= @session.start < end { 1 } else { 0 }
  claim result.have_time_of(@session, max(@session.start, start), min(@session.end, end), max_bpm)

  var figures = Figures { sessions: if start <= @session.start < end { 1 } else { 0 } }
  first = @stretches.partition_point(stretch => stretch.end <= start)
  spec from = max(@session.start, start)
  for i in first..@stretches.size {
    spec reached = if i == first { from } else { min(@stretches[i - 1].end, end) }

    invariant from <= reached and figures.have_time_of(@session, from, reached, max_bpm)

    stretch = @stretches[i]
    (since, until) = (max(stretch.start, start), min(stretch.end, end))
    if until <= since { break }
    prove since == reached
    proof summary.part_of_stretch(@session, stretch, from, since, until, max_bpm)

    figures.seconds += until - since
    if stretch.source is some(source) {
      zones.add_time(edit figures.zone_seconds, @session.workouts[source], since, until, max_bpm)
    } else {
      figures.zone_seconds[0] += until - since
      figures.unmeasured_seconds += until - since
    }
  }

  figures
}

pub type Timeline { sessions: List<CutSession> }
  claim are_in_sequence(@sessions.map(cut => cut.session))

pub spec fn Timeline.whole_sessions(self) -> List<Session> { @sessions.map(cut => cut.session) }

pub fn Timeline.of(take sessions: List<Session>) -> Timeline {
  proved require are_in_sequence(sessions)
  claim result.whole_sessions() == old sessions

  var cut = List<CutSession>()
  for session in take sessions { cut.push(CutSession.of(session)) }
  Timeline { sessions: cut }
}

// Adds up the time from `start` up to, but not including, `end`.
pub fn Timeline.between(self, start: Int, end: Int, max_bpm: MaxBpm) -> Figures {
  require start <= end
  claim result.describe(@whole_sessions(), start, end, max_bpm)

  first = @sessions.partition_point(cut => cut.session.end <= start)
  past_last = @sessions.partition_point(cut => cut.session.start < end)
  var figures = Figures {}
  spec all = @whole_sessions()
  proof outside_adds_nothing(figures, all, 0, first, start, end, max_bpm)
  for i in first..past_last {
    invariant figures.describe(all[..i], start, end, max_bpm)

    figures = figures.plus(@sessions[i].between(start, end, max_bpm))
  }

  proof outside_adds_nothing(figures, all, past_last, all.size, start, end, max_bpm)

  figures
}
