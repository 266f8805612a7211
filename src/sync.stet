// Pulls from the services side by side, while one task records their pages in turn.
import queue
import system
import tasks
import ./allowance { Ledger }
import ./logbook { Logbook }
import ./no_page { NoPage }
import ./page { Page }
import ./service { Service }
import ./store
import ./version { Version }
import ./workout { Key, Tracker }

// A service, and where the last run left off with it.
pub data Source { service: Service, cursor: Text?, ledger: Ledger }

// `failure` is why the service wasn't synced to its end. The workouts before that are recorded.
pub data Outcome { tracker: Tracker, workouts: Int = 0, failure: Text? = none }

// One service's failure doesn't stop the other, but a failure to save stops both. `has_log` is
// whether an earlier run left a log.
pub fn sync(sources: [Source], edit logbook: Logbook, has_log: Bool) -> List<Outcome> {
  claim before rewrite_log(given) { given == old logbook }
  claim before record_all(_, _, given) { given.is_after(old logbook, []) }

  // A folder that has never been synced gets no log until a page comes, so that a report can tell.
  if has_log or not logbook.is_empty() { rewrite_log(edit logbook) }

  (_, outcomes) = queue.Queue<Page>.new(1).with_handle(
    pages => tasks.all(
      () => record_all(sources, pages, edit logbook),
      () => {
        pulled = tasks.map(sources, source => pull(source, pages))
        queue.close(pages)
        pulled
      },
    )
  )
  if tasks.cancel_reason() is some(reason) { fail reason }

  outcomes
}

// The last run's log may go by other rules or name deleted workouts, and a page may be a long time
// coming, or never come.
fn rewrite_log(edit logbook: Logbook) {
  claim before store.save(item) {
    item is :log(log)
      and any Logbook.log(current) returned made {
        made == log and log.is_true_to(current) and current.is_after(old logbook, [])
      }
  }

  claim logbook.is_after(old logbook, [])

  store.save(:log(logbook.log()))
}

fn pull(
  source: Source,
  pages: concurrent fn(take queue.Request<Page>) -> queue.Response<Page>,
) -> Outcome {
  var outcome = Outcome { tracker: source.service.tracker }, ledger = source.ledger
  source.service.pull(source.cursor, edit ledger, page => {
    outcome.workouts += page.workouts.size
    for workout in page.workouts { warn_if_set_aside(workout) }
    if not queue.put(pages, page) { fail tasks.CancelReason.by_sibling }
  }) catch NoPage(e) {
    outcome.failure = e.reason
  }

  outcome
}

// This comes before the page is recorded, so that a kill can't move the position past it untold.
fn warn_if_set_aside(workout: Version) {
  complaint = workout.complaint() else return
  Key { tracker, id } = workout.key()
  service = system.unquoted_line(tracker.name)
  Log.line("{service}: workout {id} is set aside as {system.unquoted_line(complaint)}")
}

// A proof can't follow a page through the queue, so its place is checked when it comes out.
fn record_all(
  sources: [Source],
  pages: concurrent fn(take queue.Request<Page>) -> queue.Response<Page>,
  edit logbook: Logbook,
) {
  // No page is passed over: each starts at its service's saved position, or where a recorded one
  // ended.
  claim before record(page, _) { is_reached(sources, page.tracker, page.cursor) }

  // Each page is added to the logbook that the one before it left.
  claim before record(_, given) {
    if record called {
      last record(_, left) returned _ and given == left
    } else {
      given == old logbook
    }
  }

  var positions = Map.of(sources, source => (source.service.tracker, copy source.cursor))
  while queue.pop(pages) is :ok(page) {
    invariant every tracker, cursor in positions { is_reached(sources, tracker, cursor) }

    if positions[page.tracker] != page.cursor { panic("a service's pages come in order") }
    record(page, edit logbook)
    positions[page.tracker] = page.next_cursor
  }
}

spec fn is_reached(sources: [Source], tracker: Tracker, cursor: Text?) -> Bool {
  (any source in sources {
    source.service.tracker == tracker and source.cursor == cursor
  }) or any record(page, _) returned _ { page.tracker == tracker and page.next_cursor == cursor }
}

// A run that stops partway leaves the old position, so the next one records the page again.
fn record(page: Page, edit logbook: Logbook) {
  // The position is saved only after each of the page's workouts, and a log that has them all.
  claim before store.save(item) {
    if item is :position(tracker, from, to) {
      tracker == page.tracker
        and from == page.cursor
        and to == page.next_cursor
        and (every workout in page.workouts { store.save(:workout(workout)) returned _ })
        and last store.save(previous) returned _
        and previous is :log(log)
        and every workout in page.workouts { log.copies_of(workout.key()) == 1 }
    }
  }

  // No log that's written leaves out a workout that was there before.
  claim before store.save(item) {
    if item is :log(log) {
      every key: Key { log.copies_of(key) >= (old logbook).copies_of(key) }
    }
  }

  // That log, and the logbook that later ones are made from, have each workout's latest version.
  claim before store.save(item) {
    if item is :log(log) {
      any Logbook.log(current) returned made {
        made == log and log.is_true_to(current) and current.is_after(old logbook, page.workouts)
      }
    }
  }

  claim if succeeds { logbook.is_after(old logbook, page.workouts) }

  // So does the folder, since the workouts are all saved first, and in the page's order.
  claim before store.save(item) {
    if page.workouts.get(store.save.calls.size) is some(next) {
      item == :workout(next)
    } else {
      item is not :workout(_)
    }
  }

  claim if succeeds and page.next_cursor is some(cursor) {
    store.save(:position(page.tracker, page.cursor, cursor)) returned _
  }

  for done, workout in page.workouts {
    invariant logbook.is_after(old logbook, page.workouts[..done])
    invariant store.save.calls.size == done
    invariant every key: Key { logbook.copies_of(key) >= (old logbook).copies_of(key) }

    // A later version replaces an earlier one, so each key stays in the logbook once.
    invariant every earlier in page.workouts[..done] { logbook.copies_of(earlier.key()) == 1 }

    store.save(:workout(workout))
    logbook.put(workout)
  }

  store.save(:log(logbook.log()))
  if page.next_cursor is some(cursor) { store.save(:position(page.tracker, page.cursor, cursor)) }
}
