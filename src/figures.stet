// What a report says of a span of time, which may begin or end partway through a session.
import ./session { Session }
import ./stretch { Stretch, stretches_of }
import ./zones { MaxBpm, ZoneSeconds }

pub data Figures {
  sessions: Int = 0,  // Only those that start in the span count.
  seconds: Int = 0,
  zone_seconds: ZoneSeconds = [0; 5],
  unmeasured_seconds: Int = 0,  // These are part of zone 1's.
}

pub fn Figures.plus(self, other: Figures) -> Figures {
  var zone_seconds = @zone_seconds
  for zone in 0..5 { zone_seconds[zone] += other.zone_seconds[zone] }
  Figures {
    sessions: @sessions + other.sessions,
    seconds: @seconds + other.seconds,
    zone_seconds,
    unmeasured_seconds: @unmeasured_seconds + other.unmeasured_seconds,
  }
}

// The stretches are those of the whole session, so a split never changes which tracker is used.
type CutSession { session: Session, stretches: List<Stretch> }

fn CutSession.of(take session: Session) -> CutSession {
  stretches = stretches_of(session)
  CutSession { session, stretches }
}

fn CutSession.between(self, start: Int, end: Int, max_bpm: MaxBpm) -> Figures {
  var figures = Figures { sessions: if start <= @session.start < end { 1 } else { 0 } }
  first = @stretches.partition_point(stretch => stretch.end <= start)
  for stretch in @stretches[first..] {
    (since, until) = (max(stretch.start, start), min(stretch.end, end))
    if until <= since { break }

    figures.seconds += until - since
    if stretch.source is some(source) {
      zones.add_time(edit figures.zone_seconds, @session.workouts[source], since, until, max_bpm)
    } else {
      figures.zone_seconds[0] += until - since
      figures.unmeasured_seconds += until - since
    }
  }

  figures
}

pub type Timeline { sessions: List<CutSession> }

// The sessions are in order, and don't overlap.
pub fn Timeline.of(take sessions: List<Session>) -> Timeline {
  var cut = List<CutSession>()
  for session in take sessions { cut.push(CutSession.of(session)) }
  Timeline { sessions: cut }
}

// Adds up the time from `start` up to, but not including, `end`.
pub fn Timeline.between(self, start: Int, end: Int, max_bpm: MaxBpm) -> Figures {
  require start <= end

  first = @sessions.partition_point(cut => cut.session.end <= start)
  past_last = @sessions.partition_point(cut => cut.session.start < end)
  var figures = Figures {}
  for cut in @sessions[first..past_last] {
    figures = figures.plus(cut.between(start, end, max_bpm))
  }

  figures
}
