// The proof that a report agrees with the log. The program doesn't call this function.
part of report

// Over all dates, the total is the sum of the log's sessions, by any period and in any time zone.
pub fn total_is_the_logs(take logbook: Logbook, unit: Unit, time_zone: Zone) -> ProofOnly<Bool> {
  claim result

  logged = logbook.log().sessions
  spec sessions = logbook.sessions()
  spec max_bpm = logbook.max_bpm
  total = Report.of(logbook, Request { unit, time_zone }).total
  proof summaries_add_up(logged, sessions, max_bpm)
  proof_only(
    total.sessions == logged.size
      and total.seconds == logged.sum(session => session.end - session.start)
      and total.unmeasured_seconds == logged.sum(session => session.unmeasured_seconds)
      and every zone in 0..5 {
        total.zone_seconds[zone] == logged.sum(session => session.zone_seconds[zone])
      }
  )
}

proof fn summaries_add_up(logged: [Summary], sessions: [Session], max_bpm: MaxBpm) {
  require logged.size == sessions.size
  require every i in 0..logged.size { logged[i].describes(sessions[i], max_bpm) }
  claim logged.sum(session => session.end - session.start)
    == sessions.sum(session => session.end - session.start)
  claim logged.sum(session => session.unmeasured_seconds)
    == sessions.sum(session => unmeasured_between(session, session.start, session.end))
  claim every zone in 0..5 {
    logged.sum(session => session.zone_seconds[zone]) == sessions.sum(
      session => seconds_in_zone(session, session.start, session.end, max_bpm, zone)
    )
  }

  decreases logged.size

  if logged.size > 0 {
    summaries_add_up(logged[..logged.size - 1], sessions[..logged.size - 1], max_bpm)
  }
}
