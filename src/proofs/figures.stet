// Lemmas about splitting the figures of a span of time, and adding the parts up again.
part of figures

spec fn Figures.have_time_of(
  self,
  session: Session,
  start: Int,
  end: Int,
  max_bpm: MaxBpm,
) -> Bool {
  @seconds == end - start
    and @unmeasured_seconds == unmeasured_between(session, start, end)
    and every zone in 0..5 {
      @zone_seconds[zone] == seconds_in_zone(session, start, end, max_bpm, zone)
    }
}

proof fn outside_adds_nothing(
  figures: Figures,
  sessions: [Session],
  first: Int,
  past_last: Int,
  start: Int,
  end: Int,
  max_bpm: MaxBpm,
) {
  require 0 <= first <= past_last <= sessions.size
    and figures.describe(sessions[..first], start, end, max_bpm)
  require every i in first..past_last { sessions[i].end <= start or end <= sessions[i].start }
  claim figures.describe(sessions[..past_last], start, end, max_bpm)
  decreases past_last - first

  if first < past_last {
    outside_adds_nothing(figures, sessions, first, past_last - 1, start, end, max_bpm)
  }
}

pub proof fn no_time_has_no_figures(
  figures: Figures,
  sessions: [Session],
  at: Int,
  max_bpm: MaxBpm,
) {
  require figures == Figures {}
  claim figures.describe(sessions, at, at, max_bpm)
  decreases sessions.size

  if sessions.size > 0 {
    no_time_has_no_figures(figures, sessions[..sessions.size - 1], at, max_bpm)
  }
}

pub proof fn parts_add_up(
  whole: Figures,
  first: Figures,
  second: Figures,
  sessions: [Session],
  start: Int,
  middle: Int,
  end: Int,
  max_bpm: MaxBpm,
) {
  require start <= middle <= end and whole.is_sum_of(first, second)
  require first.describe(sessions, start, middle, max_bpm)
    and second.describe(sessions, middle, end, max_bpm)
  claim whole.describe(sessions, start, end, max_bpm)

  sums_join(sessions, start, middle, end, max_bpm)
}

proof fn sums_join(sessions: [Session], start: Int, middle: Int, end: Int, max_bpm: MaxBpm) {
  require start <= middle <= end
  claim sessions.count(session => start <= session.start < end)
    == sessions.count(session => start <= session.start < middle)
      + sessions.count(session => middle <= session.start < end)
  claim sessions.sum(session => time_within(session, start, end))
    == sessions.sum(session => time_within(session, start, middle))
      + sessions.sum(session => time_within(session, middle, end))
  claim sessions.sum(session => unmeasured_within(session, start, end))
    == sessions.sum(session => unmeasured_within(session, start, middle))
      + sessions.sum(session => unmeasured_within(session, middle, end))
  claim every zone in 0..5 {
    sessions.sum(session => zone_within(session, start, end, max_bpm, zone))
      == sessions.sum(session => zone_within(session, start, middle, max_bpm, zone))
        + sessions.sum(session => zone_within(session, middle, end, max_bpm, zone))
  }

  decreases sessions.size

  if sessions.last() is some(last) {
    sums_join(sessions[..sessions.size - 1], start, middle, end, max_bpm)
    if last.start <= middle <= last.end {
      summary.time_joins(last, max(last.start, start), middle, min(last.end, end), max_bpm)
    }
  }
}

pub proof fn whole_range_covers(
  figures: Figures,
  sessions: [Session],
  start: Int,
  end: Int,
  max_bpm: MaxBpm,
) {
  require every session in sessions { start <= session.start and session.end <= end }
  require figures.describe(sessions, start, end, max_bpm)
  claim figures.cover(sessions, max_bpm)
}
