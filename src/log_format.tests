import ./logbook { Logbook }
import ./samples { steady }

test "minutes keep their seconds" {
  expect [0, 59, 60, 3725].map(seconds => minutes(seconds)) == ["0:00", "0:59", "1:00", "62:05"]
}

test "the log has each session's zones, workouts and sources" {
  var logbook = Logbook(200)
  logbook.put(steady(:watch, "w", 0, 100, step: 5, bpm: 130))
  logbook.put(steady(:strap, "s", 20, 150, bpm: 165))
  logbook.put(steady(:watch, "tap", 200, 200))

  expected = `
    {
      "max_heart_rate": 200,
      "sessions": [{
        "start": "1970-01-01T00:00:00Z",
        "end": "1970-01-01T00:02:30Z",
        "minutes": "2:30",
        "zone_minutes": ["0:00", "0:20", "0:00", "2:10", "0:00"],
        "zone_seconds": [0, 20, 0, 130, 0],
        "unmeasured_minutes": "0:00",
        "workouts": [
          {"service": "watch", "id": "w", "start": "1970-01-01T00:00:00Z", "end": "1970-01-01T00:01:40Z"},
          {"service": "strap", "id": "s", "start": "1970-01-01T00:00:20Z", "end": "1970-01-01T00:02:30Z"}
        ],
        "heart_rate_from": [
          {"service": "watch", "id": "w", "start": "1970-01-01T00:00:00Z", "end": "1970-01-01T00:00:20Z"},
          {"service": "strap", "id": "s", "start": "1970-01-01T00:00:20Z", "end": "1970-01-01T00:02:30Z"}
        ]
      }],
      "workouts_without_length": [
        {"service": "watch", "id": "tap", "start": "1970-01-01T00:03:20Z", "end": "1970-01-01T00:03:20Z"}
      ]
    }
    `
  expect encode(logbook.log()).words().list().join("") == expected.words().list().join("")
}
