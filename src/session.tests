import ./samples { steady }

test "a merged session runs from the first start to the last end" {
  run = steady(:watch, "run", 0, 60)
  gym = steady(:strap, "gym", 50, 90)
  merged = merge(Session.of(gym), Session.of(run))
  expect (merged.start, merged.end) == (0, 90) and merged.workouts == [run, gym]
}

test "workouts with the same times merge alike in either order" {
  watch = Session.of(steady(:watch, "1", 0, 60))
  strap = Session.of(steady(:strap, "1", 0, 60))
  expect merge(watch, strap) == merge(strap, watch)
}

test "sessions that only touch don't overlap" {
  first = Session.of(steady(:watch, "a", 0, 60))
  expect not first.overlaps(Session.of(steady(:strap, "b", 60, 90)))
  expect first.overlaps(Session.of(steady(:strap, "b", 59, 90)))
}
