import ./samples { steady, with_gap }
import ./session { merge }

test "a session counts where it starts, and its time wherever that falls" {
  timeline = Timeline.of([
    Session.of(steady(:watch, "a", 0, 100, bpm: 130)),
    Session.of(with_gap(steady(:watch, "b", 100, 300, bpm: 150), 101, 300)),
  ])

  expect timeline.between(-50, 0, 200) == Figures {}
  expect timeline.between(40, 100, 200) == Figures { seconds: 60, zone_seconds: [0, 60, 0, 0, 0] }
  expect timeline.between(100, 100, 200) == Figures {}
  expect timeline.between(90, 170, 200) == Figures {
    sessions: 1,
    seconds: 80,
    zone_seconds: [10, 10, 60, 0, 0],
    unmeasured_seconds: 10,
  }
}

test "the tracker that wins a stretch is used in a part of it where it has no reading" {
  strap = with_gap(steady(:strap, "s", 0, 100, bpm: 170), 60, 100)
  watch = steady(:watch, "w", 0, 100, step: 2, bpm: 130)
  timeline = Timeline.of([merge(Session.of(strap), Session.of(watch))])
  expect timeline.between(70, 100, 200).zone_seconds == [0, 0, 0, 30, 0]
}
