import ./samples { steady, with_gap }
import ./session { merge }

// Returns each stretch's start and end, and the id of its source.
fn sources(first: Workout, second: Workout) -> List<(Int, Int, Text)> {
  merged = merge(Session.of(first), Session.of(second))
  stretches_of(merged).map(stretch => {
    id: Text = if stretch.source is some(source) {
      merged.workouts[source].key.id
    } else {
      "nobody"
    }

    (Int(stretch.start), Int(stretch.end), id)
  })
}

test "the denser stream is used where two overlap" {
  expect sources(steady(:watch, "w", 0, 300), steady(:strap, "s", 100, 400, step: 5))
    == [(0, 100, "w"), (100, 300, "w"), (300, 400, "s")]
  expect sources(steady(:watch, "w", 0, 300, step: 5), steady(:strap, "s", 100, 200))
    == [(0, 100, "w"), (100, 200, "s"), (200, 300, "w")]
}

test "the strap wins a tie" {
  expect sources(steady(:watch, "w", 0, 200), steady(:strap, "s", 100, 200))
    == [(0, 100, "w"), (100, 200, "s")]
}

test "a sparser stream fills a gap of over a minute in a denser one" {
  watch = steady(:watch, "w", 0, 600, step: 5)
  strap = steady(:strap, "s", 0, 600)
  expect sources(watch, with_gap(strap, 100, 160))
    == [(0, 99, "s"), (99, 159, "w"), (159, 160, "w"), (160, 600, "s")]
  expect sources(watch, with_gap(strap, 100, 159)) == [(0, 600, "s")]
  expect sources(watch, with_gap(strap, 0, 100)) == [(0, 100, "w"), (100, 600, "s")]
  expect sources(watch, with_gap(strap, 500, 600))
    == [(0, 499, "s"), (499, 559, "w"), (559, 600, "w")]
}

test "a workout with no readings is never a source" {
  silent = with_gap(steady(:strap, "s", 0, 50), 0, 50)
  expect sources(steady(:watch, "w", 20, 40), silent)
    == [(0, 20, "nobody"), (20, 40, "w"), (40, 50, "nobody")]
}
