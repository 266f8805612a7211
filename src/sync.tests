import client
import fake_net
import sim
import test_peers { Step }
import ./allowance { Allowance }
import ./logbook { Log }
import ./scripted {
  NoDisk, Run, last_page, page, page_body, plenty, reply, service_for, with_script,
}
import ./store { Item, Store }

with fake_net, Http = client.new_pool(quiet: true)

// The result is none if a save failed.
fn sync_with(
  watch: [List<Step>],
  strap: [List<Step>],
  watch_allowance: Allowance = plenty,
) -> Run<List<Outcome>?> {
  sources = [service_for(:watch, watch_allowance), service_for(:strap, plenty)].map(
    service => Source { service, cursor: none, ledger: Ledger() }
  )
  with_script(watch, strap, () => {
    var logbook = Logbook(200)
    some(sync(sources, edit logbook, has_log: false)) catch _ { none }
  })
}

fn saved_positions(wanted: Tracker) -> List<Text> {
  Store.save.calls.filter_map(call => {
    if call.args.item is :position(tracker, _, cursor) and tracker == wanted {
      cursor
    } else {
      none
    }
  })
}

fn Log.has(self, tracker: Tracker, id: Str) -> Bool {
  @sessions.any(session => session.workouts.any(span => span.key == Key { tracker, id }))
}

// In these tests, a cursor lists the ids of all the workouts before it.
test "a position is saved only after a log with every workout before it" with Store = NoDisk {} {
  run = sync_with(
    [page(["a", "b"], "a,b"), reply(503), page(["c"], "a,b,c"), last_page(["d"], "a,b,c,d")],
    [page(["a"], "a"), reply(429, retry_after: "1"), last_page(["x", "y"], "a,x,y")],
  )
  expect run.result
    == [Outcome { tracker: :watch, workouts: 4 }, Outcome { tracker: :strap, workouts: 3 }]
  expect saved_positions(:watch) == ["a,b", "a,b,c", "a,b,c,d"]
  expect saved_positions(:strap) == ["a", "a,x,y"]

  expect before Store.save(item) {
    if item is :position(tracker, _, cursor) {
      any Store.save(earlier) returned :saved {
        earlier is :log(log)
          and log.sessions.size == 1
          and cursor.split(',').all(id => log.has(tracker, id))
      }
    }
  }
}

// Fails to save one kind of item.
shared type BadDisk { fails_on_log: Bool }

BadDisk is Store {
  fn save(self, item: Item) -> Store.save {
    is_bad = if @fails_on_log { item is :log(_) } else { item is :workout(_) }
    if is_bad { :failed("the disk is full") } else { :saved }
  }

  fn can_keep(self, _tracker: Tracker) -> Store.can_keep { :yes }
}

test "no position is saved if the log or a workout can't be"
    with Store = BadDisk { fails_on_log: each(true, false) } {
  expect sync_with([last_page(["a"], "a")], [[]]).result is none
  expect saved_positions(:watch).is_empty()
}

test "a service that fails keeps what it gave, and doesn't stop the other" with Store = NoDisk {} {
  slow = reply(200, page_body(["x"], "x", false), after_ms: 30_000)
  expect sync_with([page(["a"], "a"), reply(401)], [slow]).result == [
    Outcome { tracker: :watch, workouts: 1, failure: "the peer refused it: 401" },
    Outcome { tracker: :strap, workouts: 1 },
  ]
  expect saved_positions(:watch) == ["a"] and saved_positions(:strap) == ["x"]
}

test "one service's allowance and waits don't hold up the other" with Store = NoDisk {} {
  run = sync_with(
    [page(["a"], "a"), reply(429, retry_after: "7200"), last_page([], "a")],
    [page(["x"], "x"), page(["y"], "x,y"), last_page([], "x,y")],
    Allowance { requests: 1, window: 1h },
  )
  expect run.watch.map(heard => heard.at_ms / 3_600_000) == [0, 1, 3]
  expect run.strap.all(heard => heard.at_ms < 1000)
}

test "a last page with no cursor leaves the position where it was" with Store = NoDisk {} {
  _ = sync_with([page(["a"], "a"), last_page(["b"], "")], [last_page([], "")])
  expect saved_positions(:watch) == ["a"] and saved_positions(:strap).is_empty()
}

// Records watch pages that each run from one cursor to another. Returns false if that's stopped.
fn records(start: Text?, moves: [(Text?, Text)]) -> Bool {
  sources = [Source { service: service_for(:watch, plenty), cursor: start, ledger: Ledger() }]
  tasks.isolated(() => queue.Queue<Page>.new(moves.size).with_handle(pages => {
    for (cursor, next_cursor) in moves {
      expect queue.put(pages, Page {
        tracker: :watch,
        cursor,
        workouts: [],
        next_cursor,
        has_more: true,
      })
    }

    queue.close(pages)
    var logbook = Logbook(200)
    record_all(sources, pages, edit logbook)
    true
  })) catch tasks.StopReport(_) {
    false
  }
}

test "a page that's out of its place is refused before the position can pass it"
    with Store = NoDisk {} {
  sim.allow_panics(3)
  expect not records(none, [("1", "2")]) and not records("1", [(none, "1")])
  expect not records("1", [("1", "2"), ("3", "4"), ("2", "3")])
  expect saved_positions(:watch) == ["2"]
  expect records("2", [("2", "3"), ("3", "4")]) and saved_positions(:watch) == ["2", "3", "4"]
}
